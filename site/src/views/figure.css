.legs, .arms, .line { fill: none; stroke-linecap: round; stroke-linejoin: round }
.legs { stroke: var(--ink); stroke-width: 2.6 }
.arms { stroke-width: 3 }
.line { stroke: var(--ink); stroke-width: 0.7 }
.dot { fill: var(--ink) }
.initial { font: 700 10px var(--font-sans); fill: white; text-anchor: middle }

.portrait {
  flex: none;
  width: var(--portrait-size, 2.75rem);
  border-radius: 50%;
  background: color-mix(in srgb, var(--coat) 22%, var(--paper));
}
