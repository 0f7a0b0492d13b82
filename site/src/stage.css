/* The drawing has to fill the element exactly, or the pointer would be misread. */
.stage { position: relative; display: block; width: min(100cqw, 100cqh); aspect-ratio: 1; margin: auto; overflow: visible; }
.stage { user-select: none; -webkit-user-select: none; -webkit-tap-highlight-color: transparent; animation: lower 0.6s ease-out; }
.stage :global(*) { pointer-events: none; }
.aiming { cursor: crosshair; touch-action: pinch-zoom; }

@keyframes lower { from { opacity: 0; translate: 0 -1.5rem; } }

/* The ropes light up in place of a focus ring, which would box in the sky. */
.stage:focus { outline: none; }
.stage:focus-visible { --rope: #fff3d1; --rope-shadow: #c9973f; }
