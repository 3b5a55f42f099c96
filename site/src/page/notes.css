aside {
  grid-area: notes;
  display: flex;
  flex-direction: column;
  gap: 16px;
  padding: 18px;
  overflow-y: auto;
  border-radius: 14px;
  background: var(--panel);
  font-size: 0.875rem;
}

section { display: grid; gap: 12px; }
h2 { margin: 0; font-size: 1.45rem; font-weight: 500; }
p { margin: 0; color: var(--muted-foreground); line-height: 1.45; }

section dl {
  display: grid;
  grid-template-columns: 1fr 1fr;
  gap: 8px;
  margin: 0;
}

section dl div {
  display: grid;
  grid-template-columns: 36px 1fr;
  align-items: center;
  column-gap: 9px;
}

dt { color: var(--muted-foreground); font-size: 0.75rem; white-space: nowrap; }
dd { margin: 0; font-weight: 600; }

dl svg { grid-row: span 2; border-radius: 50%; background: var(--edge); }
.all { fill: none; }
.seen { fill: none; stroke: var(--gold); stroke-width: 19; }
line { stroke: var(--gold); stroke-width: 40; }

.swatches {
  display: grid;
  grid-template-columns: repeat(6, 1fr);
  gap: 4px;
  margin: 0;
  padding: 0;
  color: var(--muted-foreground);
  font-size: 0.7rem;
  list-style: none;
  text-align: center;
}

.swatches li { margin: 0; }

.swatches span {
  display: block;
  height: 24px;
  margin-bottom: 3px;
  border-radius: 6px;
  box-shadow: inset 0 0 0 1px rgb(255 255 255 / 0.14);
  forced-color-adjust: none;
}

section + section { gap: 6px; padding-top: 14px; border-top: 1px solid var(--edge); }
header { display: flex; align-items: center; justify-content: space-between; gap: 8px; }
h3 { margin: 0; font-size: 1.1rem; font-weight: 500; }

.checklist { margin: 0 0 4px; padding: 0; list-style: none; }
.checklist li { margin: 0; }

.checklist span, .checklist button {
  display: flex;
  align-items: center;
  gap: 9px;
  min-height: 32px;
  padding: 0;
  margin: 0;
}

.checklist svg { margin: 0; }
.checklist span { font-style: italic; }
.checklist button { color: var(--gold); }
.checklist button:hover { text-decoration: underline; }

details { margin-top: auto; }
summary { color: var(--muted-foreground); }
