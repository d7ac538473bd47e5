.swatches {
  display: grid;
  grid-template-columns: repeat(auto-fill, minmax(2.1rem, 1fr));
  gap: 0.45rem;
}

.swatch {
  width: 100%;
  height: auto;
  min-height: 0;
  aspect-ratio: 1;
  padding: 0;
  border-radius: 0.45rem;
  box-shadow: inset 0 0 0 1px rgb(128 128 150 / 0.35);
}

.swatch[aria-pressed="true"] {
  box-shadow: inset 0 0 0 1px rgb(128 128 150 / 0.35), 0 0 0 2px var(--card), 0 0 0 4px var(--primary);
}

.mixer { display: flex; align-items: center; gap: 0.6rem; margin-top: 0.3rem }
.mixer input { flex: 1 }
