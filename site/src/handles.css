path { fill: none; stroke-linecap: round; stroke-linejoin: round }

.route {
  stroke: transparent;
  stroke-width: calc(0.07px * var(--mark));
  stroke-dasharray: calc(0.2px * var(--mark)) calc(0.25px * var(--mark));
  outline: none;
}

.active .route, .route:focus-visible { stroke: white }

.bend { fill: #0a3a28; stroke: #e9f2ee; stroke-width: calc(0.1px * var(--mark)); outline: none; transition: r 0.1s }
.active .bend { fill: #e9f2ee }
.bend.hovered { r: calc(0.48px * var(--mark)) }
.bend:is(.selected, :focus-visible) { r: calc(0.48px * var(--mark)); fill: var(--signal); stroke: white }

.clash { stroke: #ff3b3b; stroke-width: max(1px, 0.6px * var(--mark)); opacity: 0.75 }
