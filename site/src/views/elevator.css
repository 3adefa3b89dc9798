.wheel { fill: none; stroke: #3d5450; stroke-width: 5 }
.teeth { stroke-width: 7; stroke-dasharray: 1 1 }
.chain { fill: none; stroke: #8fa8a0; stroke-width: 3; stroke-dasharray: 6 3 }

.panel { fill: #dba95f; stroke: #7a4a22; stroke-width: 2 }
.lamplight { fill: #fbe3a4 }
.trim { fill: #6d3a1c }
.cabin text { font: 700 13px var(--font-sans); fill: #ffeab5; text-anchor: middle }

/* The picture is small on a phone, so the letters outgrow their plates. */
@media (max-width: 34rem), (max-height: 30rem) {
  .cabin text { font-size: 21px; translate: 0 5px; stroke: #6d3a1c; stroke-width: 6; stroke-linejoin: round; paint-order: stroke }
}
