.blotter { position: relative; padding: clamp(0.75rem, 2.2vw, 2rem); overflow: auto; }

article {
  max-width: 46rem;
  margin: auto;
  padding: clamp(1rem, 3vw, 2.75rem);
  background: var(--paper);
  box-shadow: var(--paper-shadow);
  overflow-wrap: anywhere;
}

header {
  display: flex;
  flex-wrap: wrap;
  align-items: center;
  gap: 0.5rem;
  margin-bottom: 1.5rem;
  padding-bottom: 1rem;
  border-bottom: 1px solid var(--border);
}
header :global(hgroup) { flex: 1 1 12rem; }
header :global(h1) { font: 600 1.6rem / 1.2 var(--font-letter); }

.text { font: 1.17rem / 1.8 var(--font-letter); }
.paragraph-break { display: block; height: 0.9em; }
.signature, .details { color: var(--dimmed); font-style: italic; }
.text .badge { font-family: var(--font-sans); vertical-align: 0.15em; }

.own, .shared { padding: 0.12em 0.1em; border-radius: 3px; box-decoration-break: clone; }
.own.waiting { background: var(--highlight); }
.shared { color: var(--dimmed); }
.shared.waiting { text-decoration: underline dotted 1px; text-underline-offset: 0.25em; }

.sentence { cursor: pointer; scroll-margin-block: 4rem; }
.sentence strong { text-decoration: underline 2px var(--object); text-underline-offset: 3px; }
.sentence:hover { outline: 1px solid var(--input); }
.sentence[aria-current] { color: var(--foreground); outline: 2px solid var(--primary-text); outline-offset: 1px; }

@media (width < 62rem) {
  .blotter { overflow: visible; }
  .sentence { scroll-margin-bottom: 46dvh; }
}

.legend { display: flex; flex-wrap: wrap; justify-content: center; gap: 0.4rem 1.25rem; margin-top: 1.25rem; padding: 0; font-size: 0.8rem; list-style: none; }
.legend li { margin: 0; }

/* A campaign's sheet has no own words to set off, so only what's been reviewed is dimmed. */
.all-shared .waiting { color: var(--foreground); }
.all-shared .legend { display: none; }
