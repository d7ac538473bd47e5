.ways { display: grid; grid-template-columns: repeat(3, minmax(0, 1fr)); gap: min(1rem, 2vw) }

figure { margin: 0 }
svg { shape-rendering: crispEdges }
.enlarged { display: block; width: 100%; border-radius: var(--radius); background: var(--mount) }
figcaption { display: grid; justify-items: center; gap: 0.4rem; margin-top: 0.75rem; text-align: center }
