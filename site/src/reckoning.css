.reckoning { --dune-height: 9rem; min-height: 100dvh; padding-bottom: 3rem; background: var(--paper); }
header { position: relative; padding: 3rem 1rem 9.5rem; overflow: hidden; background: var(--sky); color: #fff; }
.string { position: absolute; bottom: 2.6rem; left: 50%; display: grid; grid-template-columns: repeat(5, min(4rem, 17vw)); translate: -50% 0; }

.summary { position: relative; display: grid; justify-items: center; gap: 1rem; text-align: center; }
.caption { color: #e6e3f5; }
h1 { max-width: 46rem; margin: 0; font-size: clamp(1.8rem, 5vw, 3rem); line-height: 1.1; text-wrap: balance; outline: none; }
dl { display: flex; flex-wrap: wrap; justify-content: center; gap: 0.6rem 2.8rem; margin: 0.3rem 0; }
dt { color: #f0edfa; font-size: 0.85rem; }
dd { margin: 0; font: 700 1.5rem/1.3 var(--font-heading); }
.replay { margin: 0; }
.row { justify-content: center; }
.row :global(button) { min-height: 2.8rem; padding-inline: 1.1rem; }

section { max-width: 66rem; margin: 2.2rem auto 0; padding: 0 1rem; }
h2 { margin: 0 0 0.3rem; font: 700 1.5rem var(--font-heading); }
section > p { max-width: 46rem; margin: 0; color: var(--muted-foreground); }

.findings { display: grid; grid-template-columns: repeat(auto-fit, minmax(min(15rem, 100%), 1fr)); gap: 1rem; margin-top: 1rem; }
.finding { padding: 1rem; border: 1px solid var(--rule); border-radius: 0.6rem; background: #fdf8ee; }
.finding.found { border-color: var(--pin); box-shadow: 0 0 0 1px var(--pin); }
.finding svg { display: block; width: 100%; max-height: 12rem; }
.guide { fill: none; stroke: var(--rope-shadow); stroke-dasharray: 2 4; }
.finding text { font-size: 13px; text-anchor: middle; fill: var(--muted-foreground); }
.fan { fill: #f1e2c4; }
.bait { fill: none; stroke: #0b6e63; stroke-width: 2.5; stroke-dasharray: 5 3.8; }
.drift { fill: #fff; stroke: var(--pin); stroke-width: 2.5; }
.drift.baited { fill: var(--pin); }
h3 { margin: 0.6rem 0 0.2rem; font: 700 1.2rem var(--font-heading); }
h3::first-letter { text-transform: uppercase; }
.finding p { margin: 0; }
.found .count { color: #b0263f; font-weight: 600; }
.finding .advice { margin-top: 0.4rem; }

.gallery { --mark-scale: 2; display: grid; grid-template-columns: repeat(4, 1fr); gap: 1.2rem 1rem; margin: 1rem 0 0; padding: 0; list-style: none; }
.gallery li { display: grid; align-content: start; margin: 0; }
.gallery svg { width: 100%; margin-bottom: 0.4rem; border-radius: 0.6rem; background: linear-gradient(#46548a, #7d7fa9); }
.gallery b { color: var(--grade); }
.gallery small { color: var(--muted-foreground); }

@media (max-width: 40rem) {
  header { padding-top: 2rem; }
  .gallery { grid-template-columns: repeat(2, 1fr); }
}
