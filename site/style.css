@import "stet/look";

@palette { color: #1f5673; gray: warm }

/* Each view's own styles are beside it in src/. These are the ones that several views share. */
:root {
  --font-letter: Charter, "Iowan Old Style", Georgia, "Liberation Serif", serif;
  --desk: light-dark(#f4f1ea, #171614);
  --paper: light-dark(#fffefb, #242220);
  --paper-shadow: 0 1px 2px #0002, 0 10px 28px -12px #0003;
  --dimmed: light-dark(#79756d, #918c84);
  --highlight: light-dark(#ffeb99, #594810);
  --highlight-strong: light-dark(#efb810, #e0b030);
  --support: light-dark(#12708a, #63bfd8);
  --object: light-dark(#b5471b, #f39a70);
  --comment: light-dark(#6b58a6, #b7a6ee);
}

.stance-support { --stance: var(--support); }
.stance-object { --stance: var(--object); }
.stance-comment { --stance: var(--comment); }

.app { display: flex; flex-direction: column; min-height: 100dvh; background: var(--desk); }
.app > main { flex: 1; min-height: 0; }

.top-bar {
  display: flex;
  flex-wrap: wrap;
  align-items: center;
  gap: 0 2rem;
  padding: 0 1rem;
  border-bottom: 1px solid var(--border);
  background: var(--background);
}
.logo { display: flex; align-items: center; gap: 0.5rem; height: 3.25rem; font: 600 1.2rem var(--font-letter); }
.tools { display: flex; align-items: center; gap: 0.25rem; margin-inline-start: auto; }
.top-bar [role="tablist"] { align-self: stretch; border: 0; box-shadow: none; }
.top-bar [role="tab"] { height: auto; min-height: 2.5rem; }
.tab-panel { display: flow-root; margin: 0; padding: 0; }

.workbench { display: grid; grid-template-columns: minmax(0, 1fr); }

.sidebar { display: flex; flex-direction: column; min-height: 0; max-height: 16rem; background: var(--background); }
.sidebar > header { display: grid; gap: 0.6rem; padding: 0.9rem 1rem; border-bottom: 1px solid var(--border); }
.sidebar > ul { margin: 0; padding: 0; overflow: auto; list-style: none; }
.sidebar li { margin: 0; }
.progress progress { width: 100%; }

.entry { display: grid; grid-template-columns: minmax(0, 1fr) auto; gap: 0.45rem; width: 100%; padding: 0.7rem 1rem; border-radius: 0; outline-offset: -2px; text-align: start; }
.entry:hover { background: var(--muted); }
.entry[aria-current] { background: var(--selected); box-shadow: inset 3px 0 var(--primary-text); }
.entry small { grid-column: 1 / -1; color: var(--muted-foreground); white-space: normal; }
.entry .name { overflow: hidden; font-weight: 600; text-overflow: ellipsis; white-space: nowrap; }

.note { display: grid; gap: 0.5rem; padding-top: 1rem; border-top: 1px solid var(--border); }
.note h3 { font-size: 0.9rem; }
.note p { color: var(--muted-foreground); font-size: 0.85rem; }
.note .link { justify-self: start; font-size: 0.85rem; }

.letter-dialog { width: min(44rem, 100vw - 2rem); max-width: none; }
.letter-dialog form { grid-template-columns: minmax(0, 1fr); }
.letter-dialog textarea { height: 13rem; field-sizing: fixed; }
.letter-dialog textarea.cell { height: 7rem; }

@media (width < 48rem) {
  .top-bar { column-gap: 0.25rem; padding: 0.5rem 0.75rem 0; }
  .logo { font-size: 1.05rem; }
  .tools { gap: 0.125rem; }
  .tools > button { width: 2.25rem; padding-inline: 0; }
  .top-bar [role="tablist"] { order: 1; width: 100%; }
}

/* A wide window is filled by columns that scroll by themselves. */
@media screen and (min-width: 62rem) {
  .app { height: 100dvh; }
  .app > main { position: relative; overflow: auto; }
  .tab-panel:has(.workbench) { height: 100%; }
  .workbench { grid-template: minmax(0, 1fr) / clamp(15rem, 21vw, 19rem) minmax(0, 1fr) clamp(21rem, 28vw, 26rem); height: 100%; }
  .sidebar { max-height: none; border-inline-end: 1px solid var(--border); }
}

@media print {
  .app { display: block; background: none; }
  .top-bar, .screen-only { display: none; }
}
