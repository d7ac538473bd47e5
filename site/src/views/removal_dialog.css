p, label { display: flex; align-items: center; gap: 0.5rem; margin: 0 }

.choices { display: grid; grid-template-columns: repeat(auto-fill, minmax(8.5rem, 1fr)); gap: 0.25rem }

label { padding: 0.4rem; border-radius: var(--radius); cursor: pointer }
label:has(:checked) { box-shadow: inset 0 0 0 2px var(--primary) }

.patch {
  flex: none;
  width: 1.75rem;
  height: 1.75rem;
  border-radius: 0.4rem;
  box-shadow: inset 0 0 0 1px rgb(128 128 150 / 0.35);
}
