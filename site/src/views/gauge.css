.gauge { display: grid; gap: .35rem; padding: .8rem .9rem; background: var(--card); border: 1px solid var(--border); border-radius: var(--radius); }

.measure { display: grid; grid-template-columns: 6.6rem 1fr 4.4rem; gap: .4rem; align-items: center; font-size: .92rem; }
.measure b { color: var(--tone); text-align: end; white-space: nowrap; }
.track span { display: block; height: .6rem; border-radius: .3rem; background: var(--tone); transition: width .9s ease-in-out; }
.hint { font-size: .8rem; color: var(--muted-foreground); }

dl { display: grid; grid-template-columns: 1fr 1fr; gap: .5rem; margin: .3rem 0 0; }
dl div { display: block; padding: .45rem .6rem; border-radius: 8px; background: color-mix(in srgb, var(--tone) 12%, var(--card)); transition: background .4s; }
dt { font-size: .8rem; color: var(--muted-foreground); }
dd { display: flex; align-items: center; gap: .35rem; margin: 0; font: 700 1.15rem var(--font-heading); color: var(--tone); }

/* Real names can be long, so each pair has a line to itself. */
.real .measure { grid-template-columns: 1fr 4.4rem; row-gap: 0; }
.real .measure > span:first-child { grid-column: 1 / -1; }
.real dd { font-size: 1rem; }
