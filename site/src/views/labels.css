.tag {
  position: relative;
  margin-inline: 0.4em 0.2em;
  padding: 0.25em 0.65em;
  border-radius: 1em;
  background: color-mix(in srgb, var(--stance) 11%, var(--paper));
  color: var(--stance);
  font: 600 0.72rem var(--font-sans);
  vertical-align: 0.15em;
  white-space: nowrap;
}

/* A word joiner keeps the first tag with its sentence, so it isn't taken for the next one's. */
.tag::before { content: "\2060"; }
.tag + .tag { display: inline-block; }
.tag :global(svg) { display: inline; width: 1em; height: 1em; margin-inline-end: 0.3em; }
.tag > span { display: inline-block; max-width: 12rem; overflow-x: clip; text-overflow: ellipsis; }
