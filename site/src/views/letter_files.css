.files { max-height: 8rem; padding: 0.6rem; overflow: auto; border: 1px dashed var(--input); border-radius: var(--radius); }
.roles { display: grid; grid-template-columns: repeat(auto-fill, minmax(min(9rem, 100%), 1fr)); align-items: end; gap: 0.5rem 0.75rem; min-width: 0; }
.roles, .alert, .repeated { overflow-wrap: anywhere; }
