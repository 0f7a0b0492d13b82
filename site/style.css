@import "stet/look";

@palette { color: #b4471f; gray: warm }

:root {
  --font-heading: "Iowan Old Style", "Palatino Linotype", Palatino, Georgia, "Liberation Serif", serif;
  --caption: 600 0.72rem/1.3 var(--font-sans);
  --paper: #f7eedd;
  --night: #1d2142;
  --rope: #ead2a2;
  --rope-shadow: #94744a;
  --sky: linear-gradient(#2c3768, #55649a 32%, #7d7fa9 62%, #c79a9c 80%, #f3bd8c 92%);
}

body { margin: 0; background: var(--paper); }

.yard {
  --panel-width: 25rem;
  --dune-height: 11rem;
  --stage-size: min(100%, 100dvh - 6rem);
  display: grid;
  grid-template: "scene title" auto "scene panel" minmax(0, 1fr) / minmax(0, 1fr) var(--panel-width);
  height: 100dvh;
  background: var(--paper);
}

.yard > h1 { grid-area: title; margin: 0; padding: 1.4rem 1.6rem 0; font-size: 1.75rem; }
.scene { grid-area: scene; position: relative; display: flex; flex-direction: column; overflow: hidden; background: var(--sky); }
.panel { grid-area: panel; display: flex; flex-direction: column; gap: 1.2rem; padding: 1.1rem 1.6rem 1.4rem; overflow-y: auto; }

@media (max-aspect-ratio: 1/1) {
  .yard {
    --dune-height: 7rem;
    --stage-size: min(100%, 56dvh);
    grid-template: "title" auto "scene" auto "panel" 1fr / minmax(0, 1fr);
    height: auto;
    min-height: 100dvh;
  }

  .yard > h1 { padding: 0.55rem 1rem; font-size: 1.2rem; }
  .panel { gap: 0.9rem; padding: 0.8rem 1rem 1.2rem; }
}
