.inspector { display: flex; flex-direction: column; gap: 1rem; padding: 1rem; overflow: auto; background: var(--background); }
.inspector > :global(*) { flex: none; }

h2 { display: flex; align-items: center; gap: 0.5rem; font-size: 1.05rem; }
.reach p, .hints { color: var(--muted-foreground); }
.hints { margin-top: auto; font-size: 0.8rem; }

.stances { display: grid; grid-template-columns: minmax(0, 1fr) repeat(3, 3.7rem); align-items: center; gap: 0.3rem; }
.stances small { color: var(--muted-foreground); font-size: 0.7rem; text-align: center; white-space: nowrap; }
.stances button { padding: 0; color: var(--muted-foreground); }
.stances button:hover { color: var(--stance); }
.stances button[aria-pressed="true"] { border-color: var(--stance); background: var(--stance); color: var(--paper); }
.issue { display: flex; align-items: center; gap: 0.5rem; overflow-wrap: anywhere; }

.new-issue { display: grid; grid-template-columns: minmax(0, 1fr) auto auto; gap: 0.3rem; }
.finish { display: flex; flex-wrap: wrap; gap: 0.4rem; }
.finish button { flex: auto; }
.finish button[aria-pressed="true"] { border-color: var(--success); background: var(--success-soft); color: var(--success); }

.comparison { font: 1.05rem / 1.5 var(--font-letter); }

/* The comparison's count of changed paragraphs says nothing about a single sentence. */
.comparison > :global(:first-child:not(:last-child)) { display: none; }

@media (min-width: 62rem) {
  .inspector { border-inline-start: 1px solid var(--border); }
}

/* In a narrow window, the panel stays in reach at the bottom while the letter scrolls. */
@media (width < 62rem) {
  .inspector { position: sticky; bottom: 0; max-height: 42dvh; box-shadow: 0 -4px 16px #0003; }
  .finish { order: -1; }
  .hints, .inspector kbd { display: none; }
}
