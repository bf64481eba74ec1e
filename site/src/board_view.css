.board { display: block; width: 100%; touch-action: none; user-select: none; text-rendering: geometricPrecision }
.board path { fill: none; stroke-linecap: round; stroke-linejoin: round }

.surface { fill: #11523a }
.grid-dot { fill: #2b7659 }
.clearances { stroke: #0a3a28 }

.copper { stroke: var(--copper) }
.meanders { stroke: var(--bright-copper) }

.lit { stroke: var(--signal) }
.front { stroke: white; stroke-width: 0.8 }

.arrived {
  fill: white;
  stroke: var(--signal);
  stroke-width: 0.3;
  animation: arrive 0.6s ease-out;
}

@keyframes arrive {
  from { stroke-width: 2.4; stroke-opacity: 0.6 }
}

.pin { fill: #dfe6e3; font: 0.8px var(--font-figures) }

.can-grab { cursor: grab }
.holding { cursor: grabbing }
