form.plate { gap: .75rem; max-width: none; padding: 1rem; }
textarea { min-height: 11rem; max-height: 45dvh; font-family: ui-monospace, monospace; word-break: break-all; }

.in-use { display: grid; gap: .6rem; justify-items: start; padding: .8rem .9rem; background: var(--card); border: 1px solid var(--border); border-radius: var(--radius); }
#in-use { font-weight: 600; outline: none; }
ul { margin: 0; padding-inline-start: 1.1rem; font-size: .92rem; }

/* It takes no room while it's empty, but isn't hidden, or a screen reader could miss its message. */
.labels:empty { position: absolute; }

/* Each name has a box of its own, since one may have spaces or commas in it. */
.roll { display: flex; flex-wrap: wrap; gap: .3rem; padding: 0; list-style: none; }
.roll li { margin: 0; padding: .1rem .5rem; border: 1px solid var(--border); border-radius: 6px; background: var(--muted); }
