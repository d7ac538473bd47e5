/* Its height is fixed, so the board doesn't move under a stroke when the words change. */
.retouch-bar { display: flex; flex: none; align-items: center; gap: 0.4rem; height: 2.4rem }

p { flex: 1; margin: 0; font-size: 0.87rem; line-height: 1.2 }
p:only-child { text-align: center }

button:not(:hover) { background: var(--card) }

.dog-ear {
  display: inline-block;
  width: 0.75rem;
  height: 0.75rem;
  margin-inline-end: 0.4rem;
  background: linear-gradient(135deg, var(--pin) 35%, #fff 0);
  box-shadow: 0 0 0 1px var(--muted-foreground);
}

@container (width < 42rem) {
  .retouch-bar { height: 3rem }
  p { font-size: 0.75rem }
  button :global(svg) { display: none }
}
