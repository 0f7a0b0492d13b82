@import "stet/look";

@palette { color: #b4471f; gray: warm }

:root {
  --font-heading: "Iowan Old Style", "Palatino Linotype", Palatino, Georgia, "Liberation Serif", serif;
  --paper: #f7eedd;
  --rule: #dfd0b5;
  --pin: #e0245e;
  --night: #1d2142;
  --rope: #ead2a2;
  --rope-shadow: #94744a;
  --sky: linear-gradient(#2c3768, #55649a 32%, #7d7fa9 62%, #c79a9c 80%, #f3bd8c 92%);
}

html { font-size: clamp(100%, min(1.15vw, 2vh), 150%); }
body { margin: 0; background: var(--paper); }
html:has(.whole-screen) { overflow: hidden; }

.caption { margin: 0; font: 600 0.72rem/1.3 var(--font-sans); letter-spacing: 0.09em; text-transform: uppercase; color: var(--muted-foreground); }

/* Each grade has a color for text on paper, and a brighter one for marks in the dusk. */
.dead_on { --grade: #0b6e63; --grade-bright: #6fe3d0; }
.good { --grade: #3d6b1f; --grade-bright: #a8db76; }
.lopsided { --grade: #8f5a00; --grade-bright: #f5c452; }
.spilled { --grade: #b0263f; --grade-bright: #ff8290; }

@keyframes fade-in { from { opacity: 0; } }

@media (prefers-reduced-motion: reduce) {
  * { animation: none !important; transition: none !important; }
}
