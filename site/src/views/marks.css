path { fill: none; stroke-width: 2; stroke-linejoin: round; vector-effect: non-scaling-stroke }

.mark-stray { stroke: #ff7ae0 }
.mark-corner { stroke: #ffd21f }
.mark-step { stroke: #2ff0c0 }

.halo { stroke: #14121f; stroke-width: 4 }
.glow { stroke-width: 44; opacity: 0.55 }
