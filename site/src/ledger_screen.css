.whole-screen { width: 100%; max-width: none; height: 100%; max-height: none; margin: 0; padding: 0; border: 0; border-radius: 0; background: var(--paper); overscroll-behavior: contain; }

/* The way out stays in reach, however long the ledger is. */
.whole-screen :global(.report > .corner) { position: sticky; top: 0; }
