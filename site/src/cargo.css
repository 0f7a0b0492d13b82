.mesh { fill: rgb(255 255 255 / 0.09); stroke: rgb(255 240 214 / 0.42); stroke-width: 0.8; }
.rope, .grain, .band, .bevel, .edge { fill: none; stroke-linejoin: round; }
.rope { stroke: var(--rope); stroke-width: 3; }
.twist { stroke: var(--rope-shadow); stroke-dasharray: 1.2 3.2; }

/* These strokes are clipped to the piece, so that it covers just what it's weighed by. */
.grain { stroke: var(--grain); stroke-width: 0.9; }
.band { stroke: var(--band); stroke-width: 4; }
.bevel { stroke: var(--edge); stroke-width: 8; opacity: 0.16; }
.edge { stroke: var(--edge); stroke-width: 2.2; }

.straw { --grain: #b7852a; --band: #c99334; --edge: #94671b; }
.charred_straw { --grain: #5b4a3f; --band: #4a3a31; --edge: #120d0b; }
.clay { --band: #e59a68; --edge: #7a2e17; }
.gray_salt { --grain: #d2cfcc; --edge: #66615f; }
.white_salt { --grain: #d3c9bd; --edge: #b3a693; }
