@import "stet/look";

@palette { color: #e8a15c; gray: neutral }

:root {
  --font-size: 14px;
  --font-figures: ui-monospace, "SF Mono", Menlo, Consolas, "DejaVu Sans Mono", monospace;
  --copper: #dd8f4e;
  --bright-copper: #ffd98e;
  --gold: #dcb65f;
  --good: #6fe0a8;
  --caution: #ffc857;
  --alarm: #ff6b6b;
  --signal: #8ee9ff;
}

/* The board's height follows its width, so a short window limits the width to keep the table in view. */
.bench { max-width: max(1280px, (100dvh - 400px) * 56 / 30 + 396px); margin: 0 auto; padding: 12px 20px }

.top { display: flex; flex-wrap: wrap; align-items: center; gap: 8px 10px; margin-bottom: 12px }
.top hgroup { flex: 1 1 18em }
.top .segmented { flex-wrap: wrap; max-width: 100% }
.top h1 { font-size: 1.35rem }
.top p { margin: 0 }

.bench main {
  display: grid;
  grid-template: "stage side" auto "lengths side" 1fr / minmax(0, 1fr) 340px;
  gap: 0 16px;
  align-items: start;
}

.stage { grid-area: stage }
.toolbar { display: flex; flex-wrap: wrap; align-items: center; gap: 6px 14px; margin-bottom: 8px }
.tools { display: flex }
.brief { flex: 1 1 16em; margin: 0; overflow-wrap: anywhere }

.stage .zoomable-frame { border-radius: 10px }

/* The board glides after a zoom button, but has to keep up with fingers. */
.stage .pinching :is(.zoomable-fit, .zoomable-picture) { transition: none }

/* Her own board may have any shape. It's as wide as the frame, unless that would make it too tall. */
.own-frame .zoomable-frame { min-height: 240px; justify-content: center; background: var(--card) }
.own-frame .board { overflow: visible }
.own-frame .zoomable-fit { flex: none; width: min(100%, max(240px, 68svh) * var(--shape)); margin-inline: auto }

/* The zoom buttons go under the board, beside the hint, so that they cover no copper. */
.stage .zoomable-buttons { inset: calc(100% + 4px) 0 auto auto }
.hint { min-height: 36px; margin: 0; padding: 10px 130px 0 0; color: var(--muted-foreground); font-size: 0.9rem }

.bench aside { grid-area: side; display: grid; gap: 12px }
.bench aside > section { padding: 12px 14px; border-radius: 8px; background: var(--card) }
.bench aside h2 { margin: 0; font-size: 1.05rem }

.bench .lengths { grid-area: lengths }
.bench .lengths :is(td, th) { height: auto; padding-block: 3px; white-space: nowrap }

@media (max-width: 900px) {
  .bench { padding-inline: 10px }
  .bench main { grid-template: "stage" "side" "lengths" / minmax(0, 1fr); gap: 12px }
}

/* A phone has room for the folds, the timing and the result, and not for the three lengths. */
@media (max-width: 560px) {
  .bench .lengths :is(td, th):is(:nth-child(2), :nth-child(3), :nth-child(5)) { display: none }

  /* With this, a fourth board's button fits in the row. */
  .top .segmented:has(> :nth-child(4)) button { padding-inline: 4px }
}

dialog.export { --code-max-height: 40vh; width: min(860px, 94vw); max-width: none }
dialog.help h2 { outline: none }
dialog.help { width: min(680px, 94vw); max-width: none }
