section { outline: none }

/* Here the whole page scrolls, so a list that changed its height could slide the board under a stroke. */
@media (width < 60rem) {
  section { height: 30rem; overflow-y: auto }
}

.group { display: grid; gap: 0.25rem }
.group > :not(label) { margin-inline-start: 1.5rem }

label { display: flex; align-items: center; gap: 0.5rem; width: 100% }
label input { margin: 0 }
strong { font-weight: 600 }
.badge { margin-inline-start: auto }
small { color: var(--muted-foreground); line-height: 1.3 }

ul {
  max-height: 7.2rem;
  margin-block: 0;
  padding: 0;
  overflow-y: auto;
  border: 1px solid var(--border);
  border-radius: 0.4rem;
}

li {
  display: flex;
  align-items: center;
  justify-content: space-between;
  min-height: 1.6rem;
  margin: 0;
  padding: 0 0.5rem;
  font-size: 0.8rem;
  outline-offset: -2px;
}

li:hover, li:focus-within { background: var(--bench) }
