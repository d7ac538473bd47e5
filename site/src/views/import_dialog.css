.halves { display: grid; grid-template-columns: 21rem minmax(0, 1fr); gap: 1.25rem; align-items: start }

.mount { border-radius: var(--radius); background: var(--mount) }

figure, p { margin: 0 }
figcaption { margin-top: 0.4rem; text-align: center; overflow-wrap: anywhere }

img { display: block; width: 100%; height: 11.5rem; padding: 0.75rem; object-fit: contain }
img.enlarged { image-rendering: pixelated }

.segmented { display: flex; flex-wrap: wrap; width: 100% }
.segmented button { flex: auto; padding-inline: 0.4rem }

.sizes {
  display: flex;
  flex-wrap: wrap;
  place-content: center;
  align-items: end;
  gap: 0.5rem 1rem;
  min-height: 11.5rem;
  padding: 0.75rem;
}

.sizes figure { display: grid; justify-items: center }
.sizes figcaption { color: inherit }
.sizes :global(svg) { outline: 1px dashed rgb(128 128 150 / 0.6) }

.colors { display: flex; flex-wrap: wrap; gap: 0.35rem; margin: 0; padding: 0; list-style: none }

.colors li {
  width: 1.75rem;
  height: 1.75rem;
  margin: 0;
  border-radius: 0.4rem;
  box-shadow: inset 0 0 0 1px rgb(128 128 150 / 0.35);
}

@media (width < 48rem) {
  .halves { grid-template-columns: minmax(0, 1fr) }
  img { height: 6rem }
  .sizes { min-height: 0 }
  [role="status"] { order: -1 }
}
