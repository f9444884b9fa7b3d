.choices { display: grid; gap: .5rem; }

.choice { display: flex; justify-content: start; gap: .7rem; height: auto; min-height: 3.1rem; padding: .3rem .9rem .3rem .6rem; background: var(--card); font-size: 1rem; text-align: start; white-space: normal; }
.choice:enabled:hover { border-color: var(--primary-text); box-shadow: 0 0 0 1px var(--primary-text); }
.choice:is(.tone-right, .tone-wrong) { opacity: 1; color: var(--foreground); border-color: var(--tone); box-shadow: 0 0 0 1px var(--tone); }
.choice small { margin-inline-start: auto; font-size: .78rem; font-weight: 700; color: var(--tone); text-align: end; overflow-wrap: normal; }
.faces { display: flex; flex: none; justify-content: center; width: 4.4rem; }

.tray { display: grid; gap: .4rem; padding: .75rem .9rem; background: var(--card); border: 1px solid var(--border); border-radius: var(--radius); }
.tray ul { display: flex; flex-wrap: wrap; gap: .2rem .8rem; margin: 0; padding: 0; list-style: none; }
.tray li { display: flex; align-items: center; gap: .15rem; margin: 0; }
