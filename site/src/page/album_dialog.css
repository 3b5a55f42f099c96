.album { width: min(1120px, 100vw - 16px); }

.pages {
  display: grid;
  gap: 36px;
  margin: 0;
  padding: clamp(12px, 2.5vw, 28px);
}

.complete {
  display: flex;
  align-items: center;
  gap: 10px;
  margin: 0 0 -12px;
  color: var(--gold);
  font: italic 1.25rem var(--font-heading);
}

.blank {
  max-width: 30rem;
  margin: 40px auto;
  color: var(--muted-foreground);
  text-align: center;
}

.start-over { justify-self: center; }
