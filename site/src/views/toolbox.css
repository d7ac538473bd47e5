.tool-grid {
  display: grid;
  grid-template-columns: repeat(auto-fill, minmax(3.8rem, 1fr));
  gap: 0.25rem;
}

.tool {
  flex-direction: column;
  gap: 0.3rem;
  height: auto;
  padding: 0.6rem 0 0.45rem;
  font-size: 0.75rem;
}

button :global(svg) { width: 1.2rem; height: 1.2rem }
button[aria-pressed="true"] { background: var(--primary); color: var(--primary-foreground) }

.option { display: flex; align-items: center; gap: 0.25rem }
.option > span { width: 4rem; color: var(--muted-foreground) }
.option button { flex: 1; padding: 0; border: 1px solid var(--border) }

.nib { aspect-ratio: 1; background: currentColor }
