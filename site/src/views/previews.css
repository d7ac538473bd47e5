.backdrop {
  display: flex;
  flex-wrap: wrap;
  align-items: end;
  justify-content: space-evenly;
  gap: 0.25rem;
  padding: 0.8rem 0.25rem 0.35rem;
  border: 1px solid var(--border);
  border-radius: var(--radius);
}

.day { background: #fff; color: #66637a }
.night { background: #101014; color: #a4a1b8 }

figure { display: grid; justify-items: center; gap: 0.2rem; margin: 0 }
figcaption { margin: 0; color: inherit; font-size: 0.7rem }
