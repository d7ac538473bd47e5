.top-bar {
  grid-area: top;
  display: flex;
  align-items: center;
  gap: 0.5rem;
  padding: 0.5rem 1rem;
  border-bottom: 1px solid var(--border);
}

h1 {
  display: flex;
  flex: none;
  align-items: center;
  gap: 0.5rem;
  width: 14rem;
  margin: 0;
  font-size: 1rem;
}

h1 img { width: 32px; height: 32px }

.name { flex: 0 1 14rem; min-width: 0; font-weight: 600 }
.name:not(:hover, :focus) { border-color: var(--border) }

.actions { display: flex; gap: 0.25rem; margin-inline-start: auto }
.transfers { display: flex; gap: inherit }

@media (width < 53rem) {
  .top-bar { gap: 0.25rem; padding-inline: 0.5rem }
  h1 { width: auto }
  h1 span { position: absolute; clip-path: inset(50%) }
}

@media (width < 37rem) {
  .top-bar { flex-wrap: wrap }
  h1, .name, .transfers { order: -1 }
  .name { flex: 1 1 calc(100% - 14rem) }
}
