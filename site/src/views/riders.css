.rider { cursor: pointer }
.body { transition: opacity 0.4s }
.unsettled .body { opacity: 0.45 }
.faint-rider .body { opacity: 0.6 }
.unsettled:hover .body { opacity: 0.8 }

.question circle { fill: white; stroke-width: 1.2 }
.question text { font: 700 12px var(--font-sans); fill: var(--ink); text-anchor: middle }

.tag rect { stroke: white; stroke-width: 1 }
.tag text { font: 700 11px var(--font-sans); fill: white; text-anchor: middle }
.spotlight { fill: white; stroke: var(--ink); stroke-width: 1 }

/* The picture is small on a phone, so the question mark grows as the cars' letters do. */
@media (max-width: 34rem), (max-height: 30rem) {
  .question circle { r: 8.5px }
  .question text { font-size: 17px; translate: 0 1.8px }
}
