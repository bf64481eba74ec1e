path { fill: none; stroke-linecap: round; stroke-linejoin: round }

.route { stroke: transparent; stroke-width: 0.07; stroke-dasharray: 0.2 0.25; outline: none }
.active .route, .route:focus-visible { stroke: white }

.bend { fill: #0a3a28; stroke: #e9f2ee; stroke-width: 0.1; outline: none; transition: r 0.1s }
.active .bend { fill: #e9f2ee }
.bend.hovered { r: 0.48px }
.bend:is(.selected, :focus-visible) { r: 0.48px; fill: var(--signal); stroke: white }

.clash { stroke: #ff3b3b; stroke-width: 1; opacity: 0.75 }

.tag rect { fill: var(--alarm) }
.tag.in-time rect { fill: var(--caution) }

.tag text {
  fill: #240606;
  font: 700 0.85px var(--font-figures);
  text-anchor: middle;
}
