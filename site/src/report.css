.verdict { --tone: var(--alarm); border-top: 3px solid var(--tone) }
.verdict.done { --tone: var(--good) }
.verdict.waiting { --tone: var(--caution) }

.verdict h2 { display: flex; align-items: center; gap: 8px; color: var(--tone) }

dl { display: grid; grid-template-columns: 1fr 1fr; align-items: end; margin: 8px 0 }
dl div { display: flex; flex-direction: column-reverse }
dt { color: var(--muted-foreground); font-size: 0.85rem; font-weight: 400 }
dd { margin: 0; color: var(--muted-foreground); font: 1.2rem var(--font-figures) }
dd.skew { color: var(--foreground); font-size: 1.8rem; font-weight: 600 }

.findings { margin: 4px 0 0; padding: 0; list-style: none }
.findings li { margin: 0 }
.too-close { color: var(--alarm) }
