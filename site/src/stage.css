/* The drawing has to fill the element exactly, or the pointer would be misread. */
.stage { position: relative; display: block; width: var(--stage-size); aspect-ratio: 1; margin: auto; overflow: visible; }
