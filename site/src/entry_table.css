.entries { --border: var(--rule); display: grid; grid-template-columns: minmax(0, 1fr); gap: 0.8rem; margin-top: 1rem; }
.entries :global(:is(div, tr, th)) { --row-background: var(--paper); background: none; }
