/* The kinds of screen. A screen is the first of these that it fits, and each query below says which
   kinds it's for.

   Kind      Shape and size                  Picture  Spacing before the pin  After it
   upright   upright, up to 52rem high       above    tight                   compact
   tall      any other upright one           above    compact                 compact
   low       up to 30rem high                beside   tight                   compact
   small     up to 52rem wide by 40rem high  beside   tight                   roomy
   short     up to 40rem high                beside   roomy                   roomy
   large     any other                       beside   roomy                   roomy

   So 320 by 568 is upright, and 568 by 320 is low. */

.yard {
  --panel-width: min(25rem, 48vw);
  --gutter: 1.6rem;
  --dune-height: 11rem;
  --route-height: 4.5rem;
  --header-padding: 1.1rem 1rem 0.9rem var(--gutter);
  --title-size: 1.45rem;
  display: grid;
  grid-template: "scene title" auto "scene panel" minmax(0, 1fr) / minmax(0, 1fr) var(--panel-width);
  height: 100dvh;
  background: var(--paper);
}

header { grid-area: title; display: flex; align-items: center; justify-content: space-between; padding: var(--header-padding); }
header :global(h1) { flex: 1; margin: 0; font-size: var(--title-size); line-height: 1; }
header :global(button) { flex: none; }
header :global(button:not(.icon)) { padding-inline: 0.5rem; }

.scene { grid-area: scene; position: relative; container-type: size; display: flex; padding-bottom: var(--route-height); overflow: hidden; background: var(--sky); }
.panel { grid-area: panel; display: flex; flex-direction: column; gap: var(--part-gap); padding: 0 var(--gutter) 1.2rem; overflow-y: auto; }
.panel > :global(*) { flex: none; padding-top: var(--part-padding); border-top: var(--part-border); }

.story { display: flex; flex-direction: column; gap: var(--story-gap); min-height: var(--story-height); }
.caption { display: flex; justify-content: space-between; }
.words { flex: 1; }
.words :global(h2) { margin: 0 0 var(--heading-gap); font: 700 var(--heading-size)/1.2 var(--font-heading); }
.words :global(p) { margin: 0 0 var(--text-gap); font-size: var(--text-size); line-height: var(--text-leading); }
.verdict { color: var(--grade); }
.confession { font-weight: 600; }
.stray { color: var(--primary-text); font-weight: 600; }
.keys { margin: 0; font-size: var(--note-size, 0.8rem); line-height: var(--note-leading, inherit); color: var(--muted-foreground); }
.choices { display: grid; grid-template-columns: 1fr 1fr; gap: 0.5rem; }
.choices > :first-child { line-height: 1.1; white-space: normal; }
button { min-height: 2.8rem; padding-inline: 0.5rem; }
button:not(.primary) { background: #ebddc2; }
button:not(.primary):hover { background: var(--rule); }

/* The three spacings set the variables that the rules above use, as do the key's and a drill's.
   Where two apply, the tighter one wins. */

/* Roomy. The story has room for the longest verdict, so that the key doesn't jump about. */
.panel {
  --part-gap: 1.1rem; --part-padding: 1.1rem; --part-border: 1px solid var(--rule);
  --story-gap: 0.3rem; --story-height: 14.6rem;
  --heading-size: 1.7rem; --heading-gap: 0.4rem;
  --text-size: 1rem; --text-leading: 1.4; --text-gap: 0.4rem;
}

/* Compact, for upright, tall and low screens. yard.stet gives these larger labels too. */
@media (max-aspect-ratio: 1/1), (max-height: 30rem) {
  .yard {
    --gutter: 1rem; --dune-height: 6.5rem; --route-height: 3rem;
    --header-padding: 0 0.5rem 0 var(--gutter); --title-size: min(1.2rem, 5.3vmin);
    --run-size: 1rem; --run-margin: 0.3rem;
  }

  .panel {
    --part-gap: 0.2rem; --part-padding: 0.6rem; --part-border: 0;
    --story-height: 0;
    --heading-size: 1.35rem; --heading-gap: 0.2rem;
  }
}

/* Tight, for upright, low and small screens, where all the words have to fit with the bundle. */
@media (max-aspect-ratio: 1/1) and (max-height: 52rem), (max-height: 30rem), (max-width: 52rem) and (max-height: 40rem) {
  .panel.aiming {
    --part-gap: 0; --part-padding: 0.25rem; --part-border: 0;
    --story-gap: 0; --story-height: 0;
    --heading-size: 1.15rem; --heading-gap: 0;
    --text-size: 0.875rem; --text-leading: 1.2; --text-gap: 0;
    --note-size: 0.75rem; --note-leading: 1.2;
    --key-margin: 0.15rem; --key-row-gap: 0.1rem; --swatch-size: 1.3rem;
  }

  /* The key is parted from the words below it, as far as there's room to spare. */
  .aiming::before { content: ""; order: 1; flex: 1; max-height: 0.6rem; }
}

/* On upright and tall screens, the picture is above the panel. */
@media (max-aspect-ratio: 1/1) {
  .yard {
    --scene-height: calc(min(100vw, 52svh) + var(--route-height));
    grid-template: "title" auto "scene" minmax(14rem, var(--scene-height)) "panel" minmax(min-content, 1fr) / minmax(0, 1fr);
    height: auto;
    min-height: 100dvh;
  }

  /* If wider or larger type needs more room before the pin, the picture gives it up. */
  .yard:has(.aiming) { height: 100dvh; }
}

/* On upright, tall, low and small screens, the key comes before the words while the player aims, so
   that it's in sight with the bundle. */
@media (max-aspect-ratio: 1/1), (max-height: 30rem), (max-width: 52rem) and (max-height: 40rem) {
  .panel.aiming { padding-bottom: 0.1rem; }
  .aiming .story { order: 1; }
}

/* On all but large screens, the answer to a stray tap takes the instructions' place. They keep
   their room, so nothing moves. */
@media (max-aspect-ratio: 1/1), (max-height: 40rem) {
  .aiming .words { position: relative; display: grid; align-content: start; }
  .words:has(.stray) > :global(p:not(.stray)) { visibility: hidden; }
  .stray { position: absolute; grid-row-start: 2; }
}

/* The smallest upright screens give up a little more than compact spacing does. A fourth line of a
   diagnosis would scroll the top of the bundle away. */
@media (max-aspect-ratio: 1/1) and (max-height: 40rem) { .yard { --route-height: 2rem; } }
@media (max-width: 22rem) { .words .diagnosis { font-size: 0.9rem; } }

@media (hover: none) { .keys { display: none; } }
