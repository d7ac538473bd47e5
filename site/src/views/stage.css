.stage {
  grid-area: stage;
  container-type: inline-size;
  display: flex;
  flex-direction: column;
  gap: 0.5rem;
  padding: 0.75rem 1rem 0.5rem;
  background: var(--bench);
}

.stage :global([role="tablist"]) {
  display: flex;
  flex: none;
  justify-content: center;
  gap: 0.5rem;
  margin: 0;
  border: 0;
  box-shadow: none;
}

.stage :global([role="tab"]) {
  flex: 0 1 10rem;
  justify-content: start;
  gap: 0.6rem;
  height: auto;
  min-width: 0;
  margin: 0;
  padding: 0.25rem;
  border: 2px solid transparent;
  border-radius: 0.7rem;
  background: color-mix(in srgb, var(--card) 60%, transparent);
  box-shadow: none;
}

.stage :global([role="tab"]:hover) { background: var(--card) }

.stage :global([role="tab"][aria-selected="true"]) {
  border-color: var(--primary);
  background: var(--card);
}

.stage :global([role="tabpanel"]) {
  display: flex;
  flex: 1;
  flex-direction: column;
  gap: 0.5rem;
  margin: 0;
  padding: 0;
}

.thumbnail {
  display: flex;
  flex: none;
  border-radius: 0.4rem;
  background: var(--check-dark);
}

.size-words { display: grid; line-height: 1.25; text-align: start }
.size-words small { color: var(--muted-foreground); font-weight: 400 }

/* The position has a column of its own, so the board doesn't move when it appears. */
.status-line {
  display: grid;
  grid-template-columns: 1fr 3.5rem;
  color: var(--muted-foreground);
  font-size: 0.8rem;
}

.position { text-align: end }

@container (width < 42rem) {
  .stage :global([role="tab"]) { flex-direction: column; gap: 0.2rem }
  .size-words { max-width: 100%; text-align: center }

  /* If this wrapped, a size's first retouch would push the board down under the finger. */
  .size-words small { overflow: hidden; font-size: 0.68rem; text-overflow: ellipsis; white-space: nowrap }
}
