.chart { margin: 0; break-inside: avoid; }
.line { display: grid; grid-template-columns: 11rem repeat(2, minmax(0, 1fr)); align-items: center; }
.issue { font-weight: 600; }
.heads b { padding: 0.4rem 0.6rem; color: var(--stance); }
.heads .stance-object { text-align: end; }

/* The padding leaves room for the number after the longest bar. */
.bar { display: flex; align-items: center; height: 2.7rem; }
.bar.stance-support { padding-inline: 2px 3rem; box-shadow: -1px 0 var(--input); }
.bar.stance-object { flex-direction: row-reverse; padding-inline: calc(3rem - 1px) 3px; }
.bar i { flex: none; height: 1.6rem; }
.bar b { flex: none; margin-inline: 0.5rem; color: var(--stance); font-variant-numeric: tabular-nums; }

.from-own { background: var(--stance); }
.from-both { background: repeating-linear-gradient(135deg, var(--stance) 0 3px, var(--pale) 0 6px); }
.from-campaign { background: var(--pale); }
i { --pale: color-mix(in srgb, var(--stance) 30%, var(--paper)); }

figcaption { --stance: var(--muted-foreground); display: flex; flex-wrap: wrap; justify-content: end; gap: 0.4rem 1.25rem; margin-top: 1rem; font-size: 0.8rem; }
figcaption i { display: inline-block; width: 0.9rem; height: 0.9rem; margin-inline-end: 0.4rem; vertical-align: -0.15rem; }

@media (width < 40rem) {
  .line { grid-template-columns: repeat(2, minmax(0, 1fr)); }
  .issue { grid-column: 1 / -1; margin-top: 0.5rem; text-align: center; }
}
