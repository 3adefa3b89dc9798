.settled, .unsettled { transition: opacity 0.4s }
.unsettled { opacity: 0.38 }

.ticket rect { stroke: white; stroke-width: 1 }
.ticket text { font: 700 11px var(--font-sans); fill: white; text-anchor: middle }
