.offers { max-height: 48dvh; margin: 0; padding: 0; overflow: auto; border-block: 1px solid var(--border); list-style: none; }
.offers li { margin: 0; padding: 0.5rem 0.25rem; }
.offers label { overflow-wrap: anywhere; }
.offers small { display: block; color: var(--muted-foreground); }
.words { font: 1.05rem / 1.4 var(--font-letter); }
