ul { display: grid; grid-template-columns: repeat(5, 1fr); gap: 0.3rem; margin: 0.6rem 0; padding: 0; list-style: none; }
li { display: grid; grid-template-columns: auto auto; place-content: start center; align-items: center; gap: 0.25rem 0.4rem; margin: 0; }
.swatch { width: 1.6rem; height: 1.6rem; justify-self: end; border-radius: 2px; stroke: rgb(0 0 0 / 0.35); }
b { font: 700 1.3rem/1 var(--font-heading); }
.name { grid-column: 1 / -1; font-size: 0.78rem; line-height: 1.2; text-align: center; }
p { margin: 0; font-size: 0.8rem; color: var(--muted-foreground); }
