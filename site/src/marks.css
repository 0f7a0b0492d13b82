.rope { stroke: var(--rope); stroke-width: 4; }
.twist { stroke: var(--rope-shadow); stroke-dasharray: 1.8 4.8; }

.crosshair { fill: var(--pin); stroke: #fff; stroke-width: 2; stroke-linecap: round; }
.crosshair .halo { stroke: var(--night); stroke-width: 5; }
.crosshair.outside { opacity: 0.25; }

.head { fill: var(--pin); stroke: #fff; stroke-width: 2.5; filter: drop-shadow(0 1px 2px rgb(0 0 0 / 0.6)); }
.glint { fill: #fff; opacity: 0.55; }
.ripple { fill: none; stroke: #fff; opacity: 0; animation: ripple 0.6s ease-out; }

.true-point circle { fill: #fff; stroke: var(--night); stroke-width: 2.5; }
.true-point path { fill: var(--night); }

.answer { animation: fade-in 0.5s; }
.error { stroke: var(--pin); stroke-width: 3; }
.error.halo { stroke: #fff; stroke-width: 6; }
.bait { fill: none; stroke: #7ff0e0; stroke-width: 3; stroke-dasharray: 7 4.5; }
.bait .halo { stroke: var(--night); stroke-width: 7; stroke-dasharray: none; }

.tag-string { fill: var(--paper); stroke: var(--paper); stroke-width: 2; }
.tag-string .halo { stroke: var(--night); stroke-width: 5; }
.tag-string circle { stroke: var(--night); stroke-width: 1.5; }

.weight circle { fill: var(--paper); stroke: var(--rope-shadow); stroke-width: 1.5; }
.weight text { font: 700 min(1em, 18px) var(--font-heading); fill: var(--night); text-anchor: middle; dominant-baseline: central; }

.label {
  font: 700 1em var(--font-sans);
  fill: #fff;
  stroke: var(--night);
  stroke-width: 6;
  stroke-linejoin: round;
  paint-order: stroke;
  text-anchor: middle;
  dominant-baseline: central;
}

@keyframes ripple { from { opacity: 1; } to { scale: 6; } }

/* A small picture asks for larger marks. */
:is(.pin, .true-point) > * { transform: scale(var(--mark-scale, 1)); }
