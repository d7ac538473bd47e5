.easel {
  container-type: size;
  display: grid;
  place-items: center;
  flex: 1;
}

#board {
  width: 100cqmin;
  height: 100cqmin;
  background: var(--check-light);
  box-shadow: 0 0 0 1px var(--border), 0 10px 30px rgb(20 15 50 / 0.14);
}

.check { fill: var(--check-dark) }

.rulings {
  stroke: rgb(128 128 150 / 0.16);
  vector-effect: non-scaling-stroke;
  shape-rendering: crispEdges;
}

@media (width < 60rem) {
  .easel { flex: none; aspect-ratio: 1; max-height: 75dvh; width: 100% }
}
