.pin { fill: #dfe6e3; font: 0.8px var(--font-figures) }
.missing { font: 0.85px var(--font-figures); text-anchor: middle }
