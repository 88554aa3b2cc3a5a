@import "stet/look";

@palette { color: #1d4a38; gray: warm }

:root {
  --ink: #22251f;
  --faded: #67675c;
  --paper: #fffdf7;
  --shade: #f3efe3;
  --table: #ece7d8;
  --rule: #d8d2bf;
  --green: #1d4a38;
  --pale-green: #dfe8dc;
  --clay: #a9451d;
  --ball: #e0ea86;
  --pale-ball: #f6f9d6;
  --rain: #2f5d80;
  --gutter: max(1rem, 2.2vw, (100vw - 86rem) / 2);
  --radius: 4px;
  --font-heading: "Iowan Old Style", Charter, "Palatino Linotype", Georgia, "Liberation Serif", serif;
}

.page { min-height: 100dvh; background: var(--table); color: var(--ink); font-variant-numeric: lining-nums tabular-nums; }
main { padding: 0.5rem var(--gutter) 3rem; }
h1, h2, h3 { font-family: var(--font-heading); font-weight: 400; letter-spacing: 0; }

.paper { --background: var(--paper); min-width: 0; padding: 1.25rem 1.5rem; background: var(--paper); box-shadow: 0 1px 3px #4a402033; }
.desk { display: grid; grid-template-columns: minmax(0, 1fr) 18.5rem; gap: 1.5rem; align-items: start; }
.desk > aside { display: grid; gap: 1.5rem; }
.bar { display: flex; flex-wrap: wrap; align-items: center; justify-content: space-between; gap: 0.5rem 1rem; margin: 0.3rem 0 0.8rem; }
.toolbar { --gap: 0.25rem; }
.toolbar select { width: auto; }
.pair { display: grid; grid-template-columns: 1fr 1fr; gap: 0.6rem 1rem; }
article h2 { margin: 0; font-size: 1.8rem; }
footer > .apart { margin-inline-end: auto; }
.bar [role="tablist"] { border: 0; box-shadow: none; }
[role="tabpanel"] { margin: 0; padding: 0; }
dialog h2 { font-size: 1.5rem; }

.eyebrow { margin: 0; font: 600 0.66rem/1.5 var(--font-sans); letter-spacing: 0.09em; text-transform: uppercase; color: var(--faded); }
h2.eyebrow, h3.eyebrow { padding-bottom: 0.3rem; border-bottom: 1px solid var(--ink); font-size: 0.72rem; color: var(--ink); }
.note { margin: 0.2rem 0 0; font-size: 0.82rem; line-height: 1.4; color: var(--faded); }
.spread { display: flex; align-items: baseline; justify-content: space-between; gap: 0.75rem; }
.ruled { margin: 0; padding: 0; list-style: none; }
.ruled > li { margin: 0; padding: 0.45rem 0; border-bottom: 1px solid var(--rule); }

.link.player { font: 1.02rem/1.3 var(--font-heading); color: inherit; text-align: start; text-decoration: underline 1px #b5ad94; text-underline-offset: 0.18em; }
.link.player:hover { text-decoration-color: currentColor; }
.hand { margin-inline-start: 0.1rem; font: 700 0.62rem/1 var(--font-sans); color: var(--rain); text-decoration: none; }
.again { font: 700 0.72rem/1 var(--font-sans); color: var(--rain); text-decoration: none; }
.gain { color: var(--clay); }
.spend { color: var(--green); }
.nil { font-weight: 400; color: var(--faded); }

@media screen and (max-width: 60rem) {
  .desk { grid-template-columns: minmax(0, 1fr); }
  .paper { padding: 1rem 0.75rem; }

  /* The panel covers the foot of the window, so leave room to scroll past it. */
  .desk:has(.panel) { padding-bottom: 50dvh; }
}

@media screen and (max-width: 40rem) {
  .bar [role="tablist"] { width: 100%; justify-content: space-between; gap: 0.5rem; }
  .bar [role="tab"] { font-size: 0.78rem; }
}

@media print {
  .page { min-height: 0; background: white; print-color-adjust: exact; }
  :root { --paper: white; }
  main, .paper { padding: 0; box-shadow: none; }
  .desk { grid-template-columns: 1fr; }
  .waiting ul { columns: 2; }
  .waiting li { padding: 0.2rem 0; break-inside: avoid; }
  .waiting .note { font-size: 0.64rem; }
  .screen-only { display: none !important; }
}
