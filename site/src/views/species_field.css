.field { display: grid; gap: .3rem; }
#species-advice { font-size: .88rem; color: var(--muted-foreground); }
