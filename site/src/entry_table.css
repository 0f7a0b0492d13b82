.entries { --border: var(--rule); display: grid; grid-template-columns: minmax(0, 1fr); gap: 0.8rem; margin-top: 1rem; }
.entries :global(:is(div, tr, th)) { --row-background: var(--paper); background: none; }
.row-link { color: var(--primary-text); font-weight: 600; text-decoration: underline; }

@media (max-width: 40rem) {
  .entries :global(td:last-child) { flex-basis: 100%; }
  .entries :global(nav button) { width: 1.8rem; min-width: 0; padding: 0; }
}
