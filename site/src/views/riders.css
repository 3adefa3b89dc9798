.rider { cursor: pointer; transition: opacity 0.4s }
.unsettled { opacity: 0.45 }
.unsettled:hover { opacity: 0.8 }

.ticket rect { stroke: white; stroke-width: 1 }
.ticket text { font: 700 11px var(--font-sans); fill: white; text-anchor: middle }
.spotlight { fill: white; stroke: var(--ink); stroke-width: 1 }
