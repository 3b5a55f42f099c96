article { display: grid; gap: 12px; margin: 0; }

header {
  display: grid;
  grid-template-columns: minmax(0, 1fr) auto;
  align-items: center;
  gap: 0 16px;
}

h3 { margin: 0; font-size: 1.6rem; font-weight: 500; }
small, .verdict { color: var(--muted-foreground); }
p { margin: 0; line-height: 1.5; }

.portraits {
  display: grid;
  grid-template-columns: repeat(4, 1fr);
  gap: 12px;
}

figure { min-width: 0; margin: 0; }

canvas {
  display: block;
  width: 100%;
  border-radius: 10px;
  background: var(--edge);
}

.is-clear canvas { box-shadow: 0 0 0 2px var(--gold); }
.is-clear .verdict { color: var(--gold); }

figcaption {
  display: flex;
  flex-wrap: wrap;
  align-items: center;
  gap: 0 10px;
  margin: 7px 2px 0;
  font-size: 0.85rem;
}

@media (max-width: 640px) {
  .portraits { grid-template-columns: 1fr 1fr; gap: 10px; }
  figcaption { font-size: 0.78rem; }
}
