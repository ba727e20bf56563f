button { justify-self: start; }
ul { margin: 0; padding-inline-start: 1.1rem; color: var(--muted-foreground); font-size: 0.85rem; }
li { margin: 0; }
p:has(+ ul) { margin-bottom: 0; }
