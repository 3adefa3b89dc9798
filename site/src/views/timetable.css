text { font: 700 12px var(--font-sans); fill: var(--ink); text-anchor: middle }
.caption { font-size: 10.5px; fill: var(--faded) }
.floor { font-size: 20px }

.sheet { fill: var(--paper) }
.band { fill: #e9dcbc; opacity: 0.5 }
.cursor { fill: var(--brass); opacity: 0.5 }
.column { cursor: pointer; user-select: none }

.track { fill: none; stroke: #cdbf9f50 }
.track.traced { stroke: var(--ink); stroke-width: 2 }
.ribbon { fill: none; stroke-width: 5.5; stroke-linejoin: round }

.ribbon, .visit, .stem, .start { pointer-events: none }
.face { fill: white }
.share { fill: none; stroke-width: 3 }
.stem { stroke-width: 4; stroke-linecap: round }
.start text { fill: white }

.stop circle { fill: transparent }
.stop text { font-weight: 400; fill: var(--faded) }
.stop.traced circle { fill: var(--ink) }
.stop.traced text { fill: white }

@media (max-width: 34rem), (max-height: 30rem) {
  .stop text { font-size: 16px; fill: var(--ink) }
  .caption { font-size: 13px }
}
