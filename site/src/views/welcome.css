.welcome {
  display: grid;
  grid-template-columns: repeat(auto-fit, minmax(min(24rem, 100%), 1fr));
  align-items: center;
  gap: 2.5rem 4rem;
  max-width: 72rem;
  min-height: 100%;
  margin: auto;
  padding: 2.5rem 1.5rem;
}

.pitch { display: grid; gap: 1.25rem; }
.pitch p { color: var(--muted-foreground); font-size: 1.1rem; line-height: 1.6; }
.pitch button:not(.primary) { border: 1px solid var(--input); background: var(--paper); }
.pitch button { min-height: 2.75rem; padding-inline: 1.25rem; font-size: 1rem; }
h1 { font: 600 clamp(2rem, 4vw, 3.1rem) / 1.2 var(--font-letter); }
mark { background: var(--highlight); color: var(--foreground); }
strong { text-decoration: underline 2px var(--object); text-underline-offset: 3px; }

.examples { display: grid; gap: 1.1rem; }
figure { margin: 0; padding: 1.25rem 1.5rem; background: var(--paper); box-shadow: var(--paper-shadow); rotate: -1deg; }
figure:nth-child(2) { margin-inline-start: 1.5rem; rotate: 0.8deg; }
figure p { color: var(--dimmed); font: 1.2rem / 1.6 var(--font-letter); }
figcaption { margin-top: 0.6rem; color: var(--primary-text); font-size: 0.85rem; font-weight: 600; }
