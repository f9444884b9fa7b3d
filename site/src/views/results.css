.results { display: grid; grid-template-columns: minmax(0, 1fr) minmax(0, 1fr); gap: 1.5rem 3rem; align-items: center; padding-block: 1.5rem 2rem; }
.summary, .notes { display: grid; gap: .9rem; }
.summary { justify-items: start; }
h2 { font-size: clamp(2.4rem, 5vw, 3.6rem); line-height: 1; outline: none; scroll-margin-top: 10rem; }
.outcome { font-size: 1.15rem; }

.scores { display: flex; flex-wrap: wrap; gap: .5rem 2rem; margin: .4rem 0; }
.scores div { display: block; }
dt { font-size: .85rem; color: var(--muted-foreground); }
dd { margin: 0; font: 700 1.5rem var(--font-heading); }

.note { display: grid; gap: .4rem; justify-items: start; padding: 1rem 1.25rem; background: var(--card); border: 1px solid var(--border); border-radius: 14px; }
.note .eyebrow { color: var(--tone); }
h3 { font-size: 1.25rem; }

#review { padding-top: 1rem; border-top: 1px solid var(--border); }
.look-back { display: flex; flex-wrap: wrap; align-items: center; gap: .3rem .1rem; margin-bottom: .9rem; }
.look-back h3 { flex-basis: 100%; font-size: 1.1rem; }
.look-back button { gap: .3rem; min-height: 2.2rem; padding-inline: .45rem; }

@media (max-width: 860px) {
  .results { grid-template-columns: minmax(0, 1fr); padding-top: .5rem; }
}
