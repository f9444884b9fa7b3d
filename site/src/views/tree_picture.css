.tree { display: block; width: 100%; height: auto; max-height: var(--tree-height, none); overflow: visible; user-select: none; animation: appear .5s; }
.tree.real { max-height: max(var(--tree-height), var(--least-height)); }
path { fill: none; stroke-linecap: round; stroke-linejoin: round; }
text { text-anchor: middle; dominant-baseline: central; fill: var(--foreground); }

.lines { stroke: var(--bark); stroke-width: 3.5; }
.crossbar { stroke: var(--tone); }
.crossbar.tone-none { stroke: var(--bark); }
.root { font: italic 16px var(--font-heading); fill: var(--muted-foreground); }

.glow { stroke: color-mix(in srgb, var(--tone) 72%, var(--card)); stroke-width: 11; animation: appear .5s; }
.glow.broad { stroke-width: 22; opacity: .5; }
/* A round end would add to the length. */
.ruler path { stroke-linecap: butt; }
.level { stroke: var(--muted-foreground); stroke-width: 1.5; stroke-dasharray: 1 5; }
.walk { stroke: color-mix(in srgb, var(--tone) 45%, var(--card)); stroke-width: 30; }
.walk.broad { stroke-width: 46; }

.fossil path { stroke: var(--bark); stroke-width: 2.2; }
.fossil circle, .dot { fill: var(--bark); }
.fossil text { font: 15px var(--font-heading); fill: var(--muted-foreground); }

.handle { fill: var(--card); fill-opacity: 0; stroke: var(--primary-text); stroke-width: 1.5; stroke-dasharray: 4 4; }
.knot:hover .handle { fill: var(--primary); fill-opacity: .2; stroke-dasharray: none; }
.flag circle { fill: var(--tone); stroke: var(--card); stroke-width: 2; }
.flag text { font-size: 16px; font-weight: 700; fill: var(--card); }

.lemur text { font: 19px var(--font-heading); }
.from-start { text-anchor: start; }
.from-end { text-anchor: end; }
tspan { dominant-baseline: central; }
/* The space at the end of a line is there to be copied, and takes no room. */
.break { font-size: 0; }
.ring { fill: color-mix(in srgb, var(--tone) 20%, var(--card)); stroke: var(--tone); stroke-width: 3; transition: fill .2s, stroke .2s; }
.lemur:not(.tone-none) text { font-weight: 700; fill: var(--tone); }
.tone-none .ring { fill: var(--card); stroke: var(--border); stroke-width: 1.5; }
.tone-none[role=button] .ring { stroke: var(--primary-text); stroke-dasharray: 4 4; }
.tone-none[role=button]:hover .ring { fill: var(--muted); stroke-dasharray: none; }
.tone-wrong .ring { stroke-dasharray: 7 5; }

[role=button] { cursor: pointer; outline: none; }
[role=button]:focus-visible :is(.ring, .handle) { stroke: var(--foreground); stroke-width: 4; stroke-dasharray: none; }

/* The picture is drawn small on a phone, so its words and its targets are enlarged. */
@media (max-width: 500px) {
  .lemur text { font-size: 22px; }
  .root { font-size: 19px; }
  .flag { scale: 1.2; }
  .handle { r: 20px; }
}

@media (max-width: 1000px) {
  .real .lemur text { font-size: 22px; }
}

@keyframes appear { from { opacity: 0; } }
