.report { --dune-height: 9rem; min-height: 100dvh; padding-bottom: 3rem; background: var(--paper); }
header { position: relative; padding: 3.2rem 1rem 9.5rem; overflow: hidden; background: var(--sky); color: #fff; }
.string { position: absolute; bottom: 2.6rem; left: 50%; display: grid; grid-template-columns: repeat(5, min(4rem, 17vw)); translate: -50% 0; }

.corner { position: relative; z-index: 3; height: 0; }
.corner :global(button) { position: absolute; top: 0.4rem; right: 0.5rem; padding-inline: 0.7rem; border: 1px solid rgb(255 255 255 / 0.5); background: #2c3768; color: #fff; }
.report :global(:is(.corner, header) :focus-visible:not(h1)) { outline: 2px solid #f5c452; outline-offset: 2px; }
.corner :global(button:hover) { background: var(--night); }

.summary { position: relative; display: grid; justify-items: center; gap: 1rem; text-align: center; }
.caption { color: #e6e3f5; }
h1 { max-width: 46rem; margin: 0; font-size: clamp(1.8rem, 5vw, 3rem); line-height: 1.1; text-wrap: balance; outline: none; }
.summary :global(dl) { display: flex; flex-wrap: wrap; justify-content: center; gap: 0.6rem 2.8rem; margin: 0.3rem 0; }
.summary :global(dt) { color: #f0edfa; font-size: 0.85rem; }
.summary :global(dd) { margin: 0; font: 700 1.5rem/1.3 var(--font-heading); }
.summary :global(p) { margin: 0; }
.summary :global(.row) { justify-content: center; }
.summary :global(button) { min-height: 2.8rem; padding-inline: 1.1rem; }

.report > :global(section) { max-width: 66rem; margin: 2.2rem auto 0; padding: 0 1rem; }
.report :global(h2) { margin: 0 0 0.3rem; font: 700 1.5rem var(--font-heading); }
.report > :global(section > p) { max-width: 46rem; margin: 0; color: var(--muted-foreground); }

/* A card for each habit. */
.report :global(.cards) { display: grid; grid-template-columns: repeat(auto-fit, minmax(min(15rem, 100%), 1fr)); gap: 1rem; margin-top: 1rem; }
.report :global(article) { display: flex; flex-direction: column; padding: 1rem; border: 1px solid var(--rule); border-radius: 0.6rem; background: #fdf8ee; }
.report :global(article.found) { border-color: var(--pin); box-shadow: 0 0 0 1px var(--pin); }
.report :global(article footer) { display: flex; align-items: center; justify-content: space-between; margin-top: auto; padding-top: 0.8rem; }
.report :global(article button) { min-height: 2.5rem; padding-inline: 1.1rem; background: #ebddc2; }
.report :global(article button:hover) { background: var(--rule); }
.report :global(h3) { margin: 0 0 0.2rem; font: 700 1.2rem var(--font-heading); }
.report :global(h3)::first-letter { text-transform: uppercase; }
