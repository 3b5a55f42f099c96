.album {
  width: min(1120px, 100vw - 16px);
  max-width: none;
  max-height: calc(100dvh - 24px);
  padding: 0;
  border: 1px solid var(--edge);
  border-radius: 16px;
  background: var(--panel);
}

.album::backdrop { background: rgb(5 8 6 / 0.7); }

.top {
  position: sticky;
  top: 0;
  margin: 0;
  display: flex;
  align-items: center;
  gap: 8px;
  padding: 12px clamp(12px, 2.5vw, 28px);
  border-bottom: 1px solid var(--edge);
  background: var(--panel);
}

h2 { flex: 1; margin: 0; font-size: 1.25rem; font-weight: 500; }

h2 span {
  display: inline-block;
  color: var(--muted-foreground);
  font: 0.85rem var(--font-sans);
}

.pages {
  display: grid;
  gap: 36px;
  margin: 0;
  padding: clamp(12px, 2.5vw, 28px);
}

.complete {
  display: flex;
  align-items: center;
  gap: 10px;
  margin: 0 0 -12px;
  color: var(--gold);
  font: italic 1.25rem var(--font-heading);
}

.blank {
  max-width: 30rem;
  margin: 40px auto;
  color: var(--muted-foreground);
  text-align: center;
}

.start-over { justify-self: center; }
