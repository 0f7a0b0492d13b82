.bill { animation: fade-in 0.5s; font-size: 0.85rem; }
.bill :global(div), .bill :global(tr) { --row-background: var(--paper); margin: 0; padding: 0; border: 0; background: none; }
.bill :global(:is(th, td)) { height: auto; padding: 0.22rem 0; border-color: var(--rule); background: none; font-size: 0.85rem; }
.bill :global(table) { width: 100%; margin: 0; }
.total { display: flex; justify-content: space-between; margin: 0; padding-top: 0.3rem; border-top: 1px solid var(--muted-foreground); }
