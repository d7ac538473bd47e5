p { margin: 0 }

.keys { columns: 2 12rem; column-gap: 1.5rem; font-size: 0.87rem }
.keys :global(dl) { display: block }
.keys :global(dl > div) { break-inside: avoid }
