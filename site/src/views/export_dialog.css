.halves { display: grid; grid-template-columns: 22rem minmax(0, 1fr); gap: 1.25rem }

.source { --code-max-height: 17.5rem; display: grid; grid-template-columns: 100%; gap: 0.6rem; align-content: start }

figure { margin: 0 }
figure svg { display: block; width: 100%; border-radius: var(--radius); background: var(--mount) }
path { stroke: var(--mount); stroke-width: 1.5; vector-effect: non-scaling-stroke }
figcaption { margin-top: 0.5rem; text-align: center }

.mount {
  display: flex;
  flex-wrap: wrap;
  place-content: center;
  align-items: center;
  gap: 1rem;
  min-height: 18rem;
  border-radius: var(--radius);
  background: var(--mount);
}

p { margin: 0; overflow-wrap: anywhere }

@media (width < 48rem) {
  .halves { grid-template-columns: minmax(0, 1fr) }
  .source { --code-max-height: 7rem }
  figure svg { max-width: 14rem; margin-inline: auto }
}
