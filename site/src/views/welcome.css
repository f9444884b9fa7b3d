.welcome { display: grid; grid-template-columns: minmax(0, 5fr) minmax(0, 7fr); gap: 3rem; align-items: center; padding-block: 2rem; }
.pitch { display: grid; gap: 1.1rem; justify-items: start; font-size: 1.1rem; }
.outdated { padding: .6rem .9rem; background: var(--card); border: 1px solid var(--primary-text); border-radius: var(--radius); font-size: 1rem; font-weight: 600; }
h2 { font-size: clamp(2.2rem, 4.4vw, 3.5rem); line-height: 1.05; }
h2 em { display: block; color: var(--primary-text); }

@media (max-width: 860px) {
  .welcome { grid-template-columns: minmax(0, 1fr); gap: 1.5rem; padding-block: 0; }
  .pitch { font-size: 1rem; gap: .8rem; }
}
