.foursome {
  display: grid;
  grid-template-columns: 1fr 1fr;
  gap: 12px 14px;
}

figure { min-width: 0; margin: 0; }

canvas {
  display: block;
  width: 100%;
  border-radius: 10px;
  background: var(--bold-hatching);
  forced-color-adjust: none;
}

figcaption, ul {
  display: flex;
  flex-wrap: wrap;
  align-items: center;
  gap: 0 12px;
}

figcaption { margin: 6px 2px 0; font-size: 0.85rem; }

ul { margin: 0; padding: 0; list-style: none; }
li { margin: 0; color: var(--muted-foreground); }
li.is-found { color: var(--gold); }
small { margin-left: auto; color: var(--muted-foreground); }

@media (max-width: 560px) {
  .foursome { grid-template-columns: 1fr; }
}
