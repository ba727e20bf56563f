.preview { max-height: 10rem; margin: 0; padding: 0; overflow: auto; }
.preview li { display: flex; align-items: center; gap: 0.6rem; height: 2rem; margin: 0; white-space: nowrap; }
.opening { flex: 1; overflow: hidden; color: var(--muted-foreground); text-overflow: ellipsis; }
.dividers { display: flex; flex-wrap: wrap; gap: 0.4rem 1.25rem; }
.bare-senders { display: block; }
