form.plate { gap: .75rem; max-width: none; padding: 1rem; }
textarea { min-height: 11rem; max-height: 45dvh; font-family: ui-monospace, monospace; word-break: break-all; }

.in-use { display: grid; gap: .6rem; justify-items: start; padding: .8rem .9rem; background: var(--card); border: 1px solid var(--border); border-radius: var(--radius); }
#in-use { font-weight: 600; outline: none; }
ul { margin: 0; padding-inline-start: 1.1rem; font-size: .92rem; }
