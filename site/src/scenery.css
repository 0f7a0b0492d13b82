svg { position: absolute; left: 0; width: 100%; pointer-events: none; }
.stars { top: 0; height: min(42%, 340px); fill: #fff6e0; }
.dunes { bottom: 0; height: var(--dune-height); }
