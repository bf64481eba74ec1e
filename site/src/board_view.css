.board { display: block; width: 100%; touch-action: none; user-select: none; text-rendering: geometricPrecision }
.board path { fill: none; stroke-linecap: round; stroke-linejoin: round }

.surface { fill: #11523a }
.grid-dot { fill: #2b7659 }
.clearances { stroke: #0a3a28 }

.copper { stroke: var(--copper) }
.meanders { stroke: var(--bright-copper) }

.lit { stroke: var(--signal) }
.front { stroke: white; stroke-width: calc(0.8px * var(--mark)) }

.arrived {
  fill: white;
  stroke: var(--signal);
  stroke-width: calc(0.3px * var(--mark));
  animation: arrive 0.6s ease-out;
}

@keyframes arrive {
  from { stroke-width: calc(2.4px * var(--mark)); stroke-opacity: 0.6 }
}

.can-grab { cursor: grab }
.holding { cursor: grabbing }
