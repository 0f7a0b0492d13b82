.whole-screen { width: 100%; max-width: none; height: 100%; max-height: none; margin: 0; padding: 0; border: 0; border-radius: 0; background: var(--paper); overscroll-behavior: contain; }

/* The way out stays in reach, however long the ledger is. */
.whole-screen :global(.report > .corner) { position: sticky; top: 0; }

.loss { padding: 0.4rem 0.8rem; border-radius: 0.4rem; background: var(--night); color: #f5c452; font-weight: 600; }

.habit p { margin: 0 0 0.3rem; }
.passes { color: var(--muted-foreground); }
.standing { font: 700 1.6rem/1.2 var(--font-heading); }
.too_soon .standing { color: var(--muted-foreground); }
.has_hold .standing { color: #b0263f; }
.fading .standing { color: #8f5a00; }
.broken .standing { color: #0b6e63; }
.no_hold .standing { color: #3d6b1f; }
