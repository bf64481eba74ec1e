.scope { display: block; width: 100%; max-width: 420px; margin-top: 8px }
.scope path { fill: none; stroke-linejoin: round }

.tolerance { fill: var(--good); opacity: 0.25 }
.tick { stroke: #ffffff1f }
.now { stroke: white; stroke-width: 1.5 }
.ghost { stroke: #8b9399; stroke-dasharray: 2 2.5 }
.wave { stroke: var(--signal); stroke-width: 1.8 }
.wave.early { stroke: var(--alarm) }

text { fill: var(--muted-foreground); font: 10px var(--font-figures) }
.name { fill: var(--foreground); font-size: 11px }
.time { text-anchor: middle }

.key { display: flex; flex-wrap: wrap; gap: 0 12px; margin: 4px 0 0; color: var(--muted-foreground); font-size: 0.8rem }
.key span::before { content: ""; display: inline-block; width: 14px; margin-inline-end: 5px; vertical-align: middle }
.key-wave::before { border-top: 2px solid var(--signal) }
.key-ghost::before { border-top: 1px dashed #8b9399 }
.key-tolerance::before { height: 10px; background: var(--good); opacity: 0.3 }
