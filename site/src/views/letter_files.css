.files { max-height: 8rem; padding: 0.6rem; overflow: auto; border: 1px dashed var(--input); border-radius: var(--radius); }
