@import "stet/look";

@palette { color: #2f6b4a; gray: warm }

:root {
  --font-heading: "Iowan Old Style", "Palatino Linotype", Palatino, Georgia, "Liberation Serif", serif;
  --font-size: 16px;
  --radius: 10px;
  --paper: light-dark(#f4efe2, #151a16);
  --card: light-dark(#fffdf7, #1f2620);
  --bark: light-dark(#4b3a2b, #d9cbb2);
}

html, body { background: var(--paper); }
h1, h2, h3, p, figure { margin: 0; }
h1, h2, h3 { font-family: var(--font-heading); letter-spacing: -.01em; }

/* Each tone is dark enough on a card to be used for text. */
.tone-subject { --tone: light-dark(#7a3fa0, #d3a6f2); }
.tone-first { --tone: light-dark(#0b6fa4, #6cc4f5); }
.tone-second { --tone: light-dark(#b4560a, #f7ac63); }
.tone-right { --tone: light-dark(#22733f, #7fd69b); }
.tone-wrong { --tone: light-dark(#bb2d3b, #ff9098); }

.page { max-width: 1240px; margin-inline: auto; padding: 0 1.5rem 2rem; }
.masthead { display: flex; flex-wrap: wrap; align-items: center; justify-content: space-between; gap: .25rem 1rem; padding-block: .9rem; }
.masthead h1 { display: flex; align-items: center; gap: .5rem; font-size: 1.25rem; }

.eyebrow { font-size: .78rem; font-weight: 700; letter-spacing: .09em; text-transform: uppercase; color: var(--muted-foreground); }
button.large { min-height: 3rem; padding-inline: 1.4rem; font-size: 1.05rem; }

/* A tree on its sheet of paper. */
.plate { display: grid; gap: .5rem; padding: 1rem 1.25rem; background: var(--card); border: 1px solid var(--border); border-radius: 16px; box-shadow: 0 12px 30px -22px #3a2e26; }
.plate figcaption { display: flex; flex-wrap: wrap; justify-content: center; align-items: baseline; gap: 0 .6rem; margin: 0; text-align: center; font-size: .9rem; color: var(--muted-foreground); }

/* A picture with its heading and its controls beside it, or on a phone, above and below it. */
.sheet { --tree-height: max(22rem, 100dvh - 13.5rem); display: grid; grid-template: "plate heading" auto "plate side" 1fr / minmax(0, 1fr) 23rem; gap: .9rem 2rem; align-items: start; }
/* A real name can be one word of 30 letters. */
.sheet { overflow-wrap: anywhere; }
.sheet > header { grid-area: heading; display: grid; gap: .25rem; }
.sheet > header h2 { font-size: 1.6rem; line-height: 1.15; outline: none; scroll-margin-top: 8rem; }
.sheet > .plate { grid-area: plate; }
.sheet > .side { grid-area: side; display: grid; gap: .9rem; }

@media (min-width: 861px) {
  .sheet.comparing { --tree-height: max(18rem, 100dvh - 25.5rem); grid-template: "heading" "plate" "side" / minmax(0, 1fr); gap: .7rem; }
  .sheet.comparing > .side > button { grid-area: 1 / 3; min-width: 11rem; }
  .sheet.comparing > .side > p { grid-area: 2 / 2; }
  .sheet.comparing > .side > :first-child { grid-row: span 2; }
  .sheet.comparing > .side { grid-template-columns: min(23rem, 38%) minmax(0, 1fr) max-content; gap: .6rem 1.5rem; align-items: start; }
}

@media (max-width: 860px) {
  .sheet { grid-template: "heading" "plate" "side" / minmax(0, 1fr); gap: .7rem; }
  .sheet > header h2 { font-size: 1.3rem; }
  .page { padding-inline: .75rem; }
  .masthead h1 { font-size: 1.05rem; }
  .plate { padding: .6rem .4rem; }
}

@media (prefers-reduced-motion: reduce) {
  * { animation: none !important; transition: none !important; }
}
