.roof, .cellar, .chimney { fill: #0d1c1b; stroke: #6b5636; stroke-width: 3; stroke-linejoin: round }
.well { fill: #0d1c1b }
.wall { fill: #f2e3bf }
.wainscot { fill: #e0cb9c }
.frame { fill: none; stroke: #6b5636; stroke-width: 4 }
.furniture { fill: #dcc592; stroke: #b1965f; stroke-width: 1.2; stroke-linejoin: round }

.department, .machine-room {
  font: 600 9px var(--font-sans);
  letter-spacing: 0.12em;
  text-transform: uppercase;
  fill: #75602f;
}

.machine-room { fill: #8fa8a0; text-anchor: middle }

.floor-number circle { fill: #f7f0dd; stroke: var(--brass); stroke-width: 2 }
.floor-number text { font: 700 16px var(--font-sans); fill: var(--ink); text-anchor: middle }
