.easel {
  container-type: size;
  display: grid;
  place-items: center;
  flex: 1;
}

#board {
  width: 100cqmin;
  height: 100cqmin;
  background: var(--check-light);
  box-shadow: 0 0 0 1px var(--border), 0 10px 30px rgb(20 15 50 / 0.14);
  cursor: crosshair;
  touch-action: none;
  user-select: none;
}

#board.moving { cursor: move }
#board:focus:not(:focus-visible) { outline: none }

.check { fill: var(--check-dark) }

.rulings {
  stroke: rgb(128 128 150 / 0.16);
  vector-effect: non-scaling-stroke;
  shape-rendering: crispEdges;
}

.pins { fill: var(--pin); stroke: #fff; vector-effect: non-scaling-stroke }

.axis, .cursor { fill: none; vector-effect: non-scaling-stroke }
.axis { stroke: var(--primary-text); stroke-width: 2; stroke-dasharray: 6 5 }
.cursor { stroke: #fff }
.cursor.halo { stroke: #1f1b33; stroke-width: 3 }

@media (width < 60rem) {
  .easel { flex: none; aspect-ratio: 1; max-height: 75dvh; width: 100% }
}
