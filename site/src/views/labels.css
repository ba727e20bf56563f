.tag {
  position: relative;
  display: inline-flex;
  align-items: center;
  gap: 0.3em;
  margin-inline: 0.3em;
  padding: 0.1em 0.6em;
  border-radius: 1em;
  background: color-mix(in srgb, var(--stance) 11%, var(--paper));
  color: var(--stance);
  font: 600 0.72rem / 1.5 var(--font-sans);
  vertical-align: 0.1em;
}
.tag :global(svg) { width: 1em; height: 1em; }
