/* The variables that have fallbacks are set only in the yard's closer spacings (yard.css). */
.back { margin-left: -0.5rem; }
.drill .goal { font-size: var(--note-size, 0.85rem); color: var(--muted-foreground); }
.count { font-size: 1.15rem; }

/* The run lies on the dunes, where a journey has its route. */
.run { grid-area: scene; place-self: end center; position: relative; display: flex; align-items: center; gap: 0.4rem; margin: 0 0 var(--run-margin, 1.2rem); color: var(--paper); pointer-events: none; }
.run span { margin-left: 0.4rem; font: 700 var(--run-size, 1.25rem)/1.2 var(--font-heading); }
i { width: 0.85rem; height: 0.85rem; border: 2px solid #a78b9c; border-radius: 50%; transition: background 0.4s; }
.lit { border-color: #a8db76; background: #a8db76; }
