.report {
  display: grid;
  grid-template-columns: minmax(0, 1fr);
  gap: 2rem;
  max-width: 68rem;
  margin: clamp(0rem, 2vw, 2rem) auto;
  padding: clamp(1rem, 4vw, 3.5rem);
  background: var(--paper);
  box-shadow: var(--paper-shadow);
  overflow-wrap: break-word;
  print-color-adjust: exact;
}

header { display: flex; flex-wrap: wrap; align-items: start; justify-content: space-between; gap: 1rem; }
h1 { font: 600 2.2rem / 1.2 var(--font-letter); }
h2 { margin-bottom: 1rem; font: 600 1.5rem var(--font-letter); }
section { padding-top: 1.75rem; border-top: 1px solid var(--border); }

@media print {
  .report { margin: 0; padding: 0; background: none; box-shadow: none; }
}
