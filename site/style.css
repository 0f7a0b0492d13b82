@import "stet/look";

@palette { color: #b4471f; gray: warm }

:root {
  --font-heading: "Iowan Old Style", "Palatino Linotype", Palatino, Georgia, "Liberation Serif", serif;
  --paper: #f7eedd;
  --rule: #dfd0b5;
  --pin: #e0245e;
  --night: #1d2142;
  --rope: #ead2a2;
  --rope-shadow: #94744a;
  --sky: linear-gradient(#2c3768, #55649a 32%, #7d7fa9 62%, #c79a9c 80%, #f3bd8c 92%);
}

html { font-size: clamp(100%, min(1.15vw, 2vh), 150%); }
body { margin: 0; background: var(--paper); }
html:has(.whole-screen) { overflow: hidden; }

.caption { margin: 0; font: 600 0.72rem/1.3 var(--font-sans); letter-spacing: 0.09em; text-transform: uppercase; color: var(--muted-foreground); }

/* Each grade has a color for text on paper, and a brighter one for marks in the dusk. */
.dead_on { --grade: #0b6e63; --grade-bright: #6fe3d0; }
.good { --grade: #3d6b1f; --grade-bright: #a8db76; }
.lopsided { --grade: #8f5a00; --grade-bright: #f5c452; }
.spilled { --grade: #b0263f; --grade-bright: #ff8290; }

@keyframes fade-in { from { opacity: 0; } }

@media (prefers-reduced-motion: reduce) {
  * { animation: none !important; transition: none !important; }
}

.yard {
  --panel-width: min(25rem, 48vw);
  --gutter: 1.6rem;
  --dune-height: 11rem;
  --route-height: 4.5rem;
  display: grid;
  grid-template: "scene title" auto "scene panel" minmax(0, 1fr) / minmax(0, 1fr) var(--panel-width);
  height: 100dvh;
  background: var(--paper);
}

.yard > header { grid-area: title; display: flex; align-items: center; justify-content: space-between; padding: 1.1rem 1rem 0.9rem var(--gutter); }
.yard h1 { flex: 1; margin: 0; font-size: 1.45rem; line-height: 1; }
.yard > header button { flex: none; }
.yard > header button:not(.icon) { padding-inline: 0.5rem; }

@media (max-aspect-ratio: 1/1), (max-height: 30rem) {
  .yard { --gutter: 1rem; --dune-height: 6.5rem; --route-height: 3rem; }
  .yard > header { padding: 0 0.5rem 0 var(--gutter); }
  .yard h1 { font-size: min(1.2rem, 5.3vmin); }
}

@media (max-aspect-ratio: 1/1) {
  .yard {
    --scene-height: calc(min(100vw, 52svh) + var(--route-height));
    grid-template: "title" auto "scene" minmax(14rem, var(--scene-height)) "panel" minmax(min-content, 1fr) / minmax(0, 1fr);
    height: auto;
    min-height: 100dvh;
  }

  /* If wider or larger type needs more room before the pin, the picture gives it up. */
  .yard:has(.aiming) { height: 100dvh; }
}

@media (max-aspect-ratio: 1/1) and (max-height: 40rem) { .yard { --route-height: 2rem; } }
