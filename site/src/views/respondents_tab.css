.respondents {
  display: grid;
  grid-template-columns: minmax(0, 1fr);
  gap: 1rem;
  max-width: 68rem;
  margin: clamp(0rem, 2vw, 2rem) auto;
  padding: clamp(1rem, 3vw, 2.5rem);
  background: var(--paper);
  box-shadow: var(--paper-shadow);
}
h1 { font: 600 2.2rem / 1.2 var(--font-letter); }

.tick { display: flex; align-items: center; gap: 0.6rem; }
.tick input { flex: none; }
.person, ul { overflow-wrap: anywhere; }
ul { display: grid; gap: 0.3rem; margin: 0; padding: 0; list-style: none; }
li { margin: 0; }
.letters li { display: flex; align-items: center; justify-content: space-between; gap: 0.75rem; }
.letters .small { flex: none; }

h2 { margin-bottom: 0.5rem; font-size: 1.05rem; }
.likenesses { display: block; max-height: 16rem; overflow: auto; border-block: 1px solid var(--border); }
.likenesses li { display: flex; align-items: center; gap: 0.4rem; padding: 0.5rem 0.25rem; }
.likenesses button { flex: none; }
.alike { flex: 1; }
.alike p { margin: 0; }

/* This stays in reach however far the list has been scrolled. */
.chosen { position: sticky; top: 0; z-index: 3; display: flex; flex-wrap: wrap; align-items: center; gap: 0.5rem; padding-block: 0.5rem; background: var(--paper); }
.chosen p { flex: 1 1 6rem; max-height: 4.5rem; margin: 0; overflow: auto; overflow-wrap: anywhere; }

/* On a phone each row is a card, where senders need the whole width. */
@media (width < 48rem) {
  .respondents :global(td) { flex-basis: 100%; }

  /* A card heads each of its cells, even one with nothing in it. */
  .respondents :global(td):has(.details:empty) { display: none; }
}
