/* The variables that have fallbacks are set only in the yard's tight spacing (yard.css). */
ul { display: grid; grid-template-columns: repeat(5, auto); justify-content: space-between; gap: 0.3rem; margin: var(--key-margin, 0.5rem) 0; padding: 0; list-style: none; }
li { display: grid; grid-template-columns: auto auto; place-content: start center; align-items: center; gap: var(--key-row-gap, 0.25rem) 0.4rem; margin: 0; }
.swatch { width: var(--swatch-size, 1.6rem); height: var(--swatch-size, 1.6rem); justify-self: end; border-radius: 2px; outline: 1px solid rgb(0 0 0 / 0.3); outline-offset: -1px; }
b { font: 700 1.3rem/1 var(--font-heading); }
.name { grid-column: 1 / -1; font-size: 0.75rem; line-height: 1.2; text-align: center; }
p { margin: 0; font-size: var(--note-size, 0.8rem); line-height: var(--note-leading, inherit); color: var(--muted-foreground); }
