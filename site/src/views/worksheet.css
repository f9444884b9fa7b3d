.drawings { display: grid; grid-auto-flow: column; grid-auto-columns: minmax(0, 1fr); gap: 1rem; }
.lettered { position: relative; }
.lettered:has(> b) { padding-inline-start: 1.75rem; }
.lettered + .lettered { padding-inline-start: 2.75rem; border-inline-start: 1px solid var(--border); }
.lettered > b { position: absolute; display: grid; place-items: center; width: 1.9rem; height: 1.9rem; margin-inline-start: -1.9rem; border-radius: 50%; background: var(--bark); color: var(--card); font-family: var(--font-heading); }

.verdict { display: grid; gap: .35rem; justify-items: start; outline: none; scroll-margin-bottom: 7rem; }
.verdict h3 { display: flex; align-items: center; gap: .4rem; font-size: 1.2rem; color: var(--tone); }

@media (max-width: 700px) {
  .drawings { grid-auto-flow: row; gap: .5rem; }
  .lettered:has(> b) { padding: 1.6rem 0 0; }
  .lettered + .lettered:has(> b) { padding: 2.1rem 0 0; border: 0; border-top: 1px solid var(--border); }
  .lettered > b { width: 1.6rem; height: 1.6rem; margin: -1.6rem 0 0 .4rem; }
}
