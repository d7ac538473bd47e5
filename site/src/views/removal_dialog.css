p, label { display: flex; align-items: center; gap: 0.35rem; margin: 0 }
p { margin-bottom: 1rem }

/* A full palette scrolls by itself, so that the count stays in sight. */
.choices {
  display: grid;
  grid-template-columns: repeat(auto-fill, minmax(8rem, 1fr));
  max-height: max(8rem, 100dvh - 18.5rem);
  overflow-y: auto;
}

label { padding: 0.5rem 0.3rem; border-radius: var(--radius); font-size: 0.8rem; cursor: pointer }
label:has(:checked) { box-shadow: inset 0 0 0 2px var(--primary) }

.patch {
  flex: none;
  width: 1.4rem;
  height: 1.4rem;
  border-radius: 0.3rem;
  box-shadow: inset 0 0 0 1px rgb(128 128 150 / 0.5);
}
