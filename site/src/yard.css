.scene { grid-area: scene; position: relative; container-type: size; display: flex; padding-bottom: var(--route-height); overflow: hidden; background: var(--sky); }
.panel { grid-area: panel; display: flex; flex-direction: column; gap: 1.1rem; padding: 0 var(--gutter) 1.2rem; overflow-y: auto; }
.panel > :global(*) { flex: none; padding-top: 1.1rem; border-top: 1px solid var(--rule); }

/* There's room for the longest verdict, so that the key doesn't jump about. */
.story { display: flex; flex-direction: column; gap: 0.3rem; min-height: 14.6rem; }
.caption { display: flex; justify-content: space-between; }
.words { flex: 1; }
.words :global(h2) { margin: 0 0 0.4rem; font: 700 1.7rem/1.2 var(--font-heading); }
.words :global(p) { margin: 0 0 0.4rem; font-size: 1rem; line-height: 1.4; }
.verdict { color: var(--grade); }
.confession { font-weight: 600; }
.stray { color: var(--primary-text); font-weight: 600; }
.keys { margin: 0; font-size: 0.8rem; color: var(--muted-foreground); }
.choices { display: grid; grid-template-columns: 1fr 1fr; gap: 0.5rem; }
.choices > :first-child { line-height: 1.1; white-space: normal; }
button { min-height: 2.8rem; padding-inline: 0.5rem; }
button:not(.primary) { background: #ebddc2; }
button:not(.primary):hover { background: var(--rule); }

@media (max-aspect-ratio: 1/1), (max-height: 30rem) {
  .panel { gap: 0.2rem; }
  .panel > :global(*) { padding-top: 0.6rem; border-top: 0; }
  .story { min-height: 0; }

  /* While the player aims, the key has to be on the same screen as the bundle. */
  .aiming > :global(.key) { order: -1; }
  .panel.aiming { padding-bottom: 0.1rem; }

  .words :global(h2) { margin-bottom: 0.2rem; font-size: 1.35rem; }
}

/* The answer to a stray tap takes the instructions' place. They keep their room, so nothing moves. */
@media (max-aspect-ratio: 1/1), (max-height: 40rem) {
  .aiming .words { position: relative; display: grid; align-content: start; }
  .words:has(.stray) > :global(p:not(.stray)) { visibility: hidden; }
  .stray { position: absolute; grid-row-start: 2; }
}

/* Before the pin, all the words have to fit on the screen with the bundle. */
@media (max-height: 30rem), (max-width: 52rem) and (max-height: 40rem), (max-aspect-ratio: 1/1) and (max-height: 52rem) {
  .panel.aiming { gap: 0; padding-bottom: 0.1rem; }
  .panel.aiming > :global(*) { padding-top: 0.25rem; border-top: 0; }

  /* The key is parted from the words below it, as far as there's room to spare. */
  .aiming > :global(.key) { order: -1; }
  .aiming::before { content: ""; flex: 1; max-height: 0.6rem; }

  .aiming .story { gap: 0; min-height: 0; }
  .aiming .words :global(h2) { margin: 0; font-size: 1.15rem; }
  .aiming .words :global(p) { margin: 0; font-size: 0.875rem; line-height: 1.2; }
  .aiming .keys, .aiming .words :global(.goal) { font-size: 0.75rem; line-height: 1.2; }
  .aiming :global(.key ul) { margin: 0.15rem 0; }
  .aiming :global(.key li) { row-gap: 0.1rem; }
  .aiming :global(.key .swatch) { width: 1.3rem; height: 1.3rem; }
  .aiming :global(.key p) { font-size: 0.75rem; line-height: 1.2; }
}

/* A fourth line would scroll the top of the bundle away. */
@media (max-width: 22rem) { .words .diagnosis { font-size: 0.9rem; } }

@media (hover: none) { .keys { display: none; } }
