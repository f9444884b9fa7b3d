ol, ul { display: flex; flex-wrap: wrap; align-items: center; gap: .25rem; margin: 0; padding: 0; list-style: none; }
li { margin: 0; }

.bead { display: grid; place-items: center; width: 1.5rem; height: 1.5rem; border: 1px solid var(--input); border-radius: 50%; font-size: .72rem; color: var(--muted-foreground); }
.bead.marked { border-color: var(--tone); background: var(--tone); color: var(--card); font-size: .85rem; }
[aria-current] .bead:not(.marked) { border: 2px solid var(--foreground); background: var(--card); font-weight: 700; color: var(--foreground); }

.findings li { display: flex; align-items: center; gap: .3rem; padding: .15rem .7rem; border-radius: 1rem; background: color-mix(in srgb, var(--tone) 14%, var(--card)); font-size: .85rem; }
.findings b { color: var(--tone); }

.remark { display: flex; gap: .45rem; font: italic 1rem var(--font-heading); color: var(--muted-foreground); }
.remark > :global(svg) { flex: none; margin-top: .1em; }

@media (max-width: 700px) {
  .beads { flex: 1; gap: .15rem; }
  .beads .bead { width: 1.35rem; height: 1.35rem; }
  .findings { order: 1; flex-basis: 100%; }
  .findings li { font-size: .8rem; }
}
