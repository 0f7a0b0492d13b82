.finding svg { display: block; width: 100%; max-height: 12rem; margin-bottom: 0.6rem; }
.guide { fill: none; stroke: var(--rope-shadow); stroke-dasharray: 2 4; }
.finding text { font-size: 13px; text-anchor: middle; fill: var(--muted-foreground); }
.fan { fill: #f1e2c4; }
.bait { fill: none; stroke: #0b6e63; stroke-width: 2.5; stroke-dasharray: 5 3.8; }
.drift { fill: #fff; stroke: var(--pin); stroke-width: 2.5; }
.drift.baited { fill: var(--pin); }
.finding p { margin: 0; }
.found .count { color: #b0263f; font-weight: 600; }
.finding .advice { margin-top: 0.4rem; }

.gallery { --mark-scale: 2; display: grid; grid-template-columns: repeat(4, 1fr); gap: 1.2rem 1rem; margin: 1rem 0 0; padding: 0; list-style: none; }
.gallery li { display: grid; align-content: start; margin: 0; }
.gallery svg { width: 100%; margin-bottom: 0.4rem; border-radius: 0.6rem; background: linear-gradient(#46548a, #7d7fa9); }
.gallery b { color: var(--grade); }
.gallery small { color: var(--muted-foreground); }

@media (max-width: 40rem) {
  .gallery { grid-template-columns: repeat(2, 1fr); }
}
