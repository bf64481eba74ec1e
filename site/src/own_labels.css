line { stroke: #dfe6e3; stroke-width: calc(0.05px * var(--mark)); opacity: 0.7 }

text { font: 16px var(--font-figures); text-anchor: middle }

.name rect { fill: #0b1512; opacity: 0.8 }
.name text { fill: #dfe6e3 }
