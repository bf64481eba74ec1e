@import "stet/look";

@palette { color: #e8a15c; gray: neutral }

:root {
  --font-size: 14px;
  --font-figures: ui-monospace, "SF Mono", Menlo, Consolas, "DejaVu Sans Mono", monospace;
  --copper: #dd8f4e;
  --bright-copper: #ffd98e;
  --gold: #dcb65f;
  --good: #6fe0a8;
  --caution: #ffc857;
  --alarm: #ff6b6b;
  --signal: #8ee9ff;
}

.bench { max-width: 1560px; margin: 0 auto; padding: 12px 20px 20px }

.top { display: flex; flex-wrap: wrap; align-items: center; gap: 8px 16px; margin-bottom: 12px }
.top hgroup { margin-inline-end: auto }
.top h1 { font-size: 1.35rem }
.top p { margin: 0 }

.bench main {
  display: grid;
  grid-template: "stage side" auto "lengths side" 1fr / minmax(0, 1fr) 340px;
  gap: 12px 16px;
  align-items: start;
}

.stage { grid-area: stage }
.toolbar { display: flex; flex-wrap: wrap; align-items: center; gap: 2px; margin-bottom: 6px }
.brief { flex: 1 1 16em; margin: 0 }

.bench aside { grid-area: side; display: grid; gap: 12px }
.bench aside > section { padding: 12px 14px; border-radius: 8px; background: var(--card) }
.bench aside h2 { margin: 0; font-size: 1.05rem }

.bench .lengths { grid-area: lengths }
.bench .lengths :is(td, th) { height: auto; padding-block: 4px }

@media (max-width: 900px) {
  .bench { padding-inline: 10px }
  .bench main { grid-template: "stage" "side" "lengths" / minmax(0, 1fr) }
}

dialog.export { --code-max-height: 40vh; width: min(860px, 94vw); max-width: none }
