.tag :global(rect) { fill: var(--alarm) }
.tag.in-time :global(rect) { fill: var(--caution) }
.tag :global(text) { fill: #240606; font-weight: 700 }
