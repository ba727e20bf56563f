.strip { display: flex; grid-column: 1 / -1; gap: 2px; height: 6px; overflow: hidden; }
.strip > span { border-radius: 2px; background: color-mix(in srgb, var(--foreground) 14%, transparent); }
.strip > .own { background: var(--muted-foreground); }
.strip > .own.waiting { background: var(--highlight-strong); }

.segmented { display: flex; width: 100%; }
.segmented button { flex: auto; padding-inline: 0.4rem; }
