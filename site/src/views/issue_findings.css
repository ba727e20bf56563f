.finding { display: grid; gap: 0.6rem; padding-top: 1.75rem; border-top: 1px solid var(--border); overflow-wrap: anywhere; }
h2 { font: 600 1.5rem var(--font-letter); break-after: avoid; }
.sides { display: grid; grid-template-columns: repeat(auto-fill, minmax(min(100%, max(17rem, 40%)), 1fr)); gap: 1.5rem 2.5rem; }

h3 { display: flex; align-items: center; gap: 0.5rem; color: var(--stance); font-size: 1.05rem; }
h4 { margin: 1rem 0 0.4rem; color: var(--muted-foreground); font-size: 0.72rem; letter-spacing: 0.06em; text-transform: uppercase; }
.breakdown { margin-top: 0.2rem; color: var(--muted-foreground); font-size: 0.85rem; }

blockquote { margin: 0 0 0.6rem; padding: 0 0 0 0.8rem; border-inline-start: 3px solid var(--stance); color: var(--foreground); break-inside: avoid; }
blockquote button { font-size: 0.8rem; }
q { font: 1.03rem / 1.5 var(--font-letter); }
.campaign-text blockquote { border-color: color-mix(in srgb, var(--stance) 30%, var(--paper)); color: var(--dimmed); }

@media screen {
  .folded { display: none; }
}
