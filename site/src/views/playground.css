.sheet.playground { --tree-height: max(22rem, 100dvh - 14rem); }
h3 { font-size: 1.05rem; }
.side > h3 { margin-bottom: -.5rem; }

/* There's room for the longest reason, so the rest of the column stays put. */
@media (min-width: 861px) {
  .reason { min-height: 4lh; }
}

/* It takes no room while it's empty, but isn't hidden, or a screen reader could miss its message. */
.sorting { font-size: .92rem; }
.sorting:empty { position: absolute; }

.ledger { display: grid; gap: .5rem; padding: .8rem .9rem; background: var(--card); border: 1px solid var(--border); border-radius: var(--radius); }
.ledger ul { margin: 0; padding-inline-start: 1.1rem; font-size: .92rem; }
.ledger li { margin: .15rem 0; }
.ledger p { font-size: .88rem; color: var(--muted-foreground); }
