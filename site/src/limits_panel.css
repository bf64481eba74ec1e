header { display: flex; align-items: baseline; justify-content: space-between; margin-bottom: 4px }

.field {
  display: grid;
  grid-template-columns: 6.4em minmax(0, 1fr) 4.2em 2.9em;
  align-items: center;
  gap: 6px;
  margin-top: 4px;
}

.field label { font-weight: 400 }
.field input { width: 100%; min-width: 0 }

.field input:not([type="range"]) {
  height: 28px;
  min-height: 0;
  padding: 0 6px;
  font-family: var(--font-figures);
  text-align: end;
}

.field small { color: var(--muted-foreground) }
p { margin: 8px 0 0; font-size: 0.9rem }
