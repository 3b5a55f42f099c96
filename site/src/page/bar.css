header {
  grid-area: bar;
  display: grid;
  grid-template-columns: 1fr auto 1fr;
  align-items: center;
  gap: 8px 12px;
}

h1 {
  margin: 0;
  font-size: 1.6rem;
  font-weight: 500;
  white-space: nowrap;
}

h1 small {
  margin-left: 10px;
  color: var(--muted-foreground);
  font: 0.85rem var(--font-sans);
  letter-spacing: 0;
}

@media (max-width: 1240px) {
  h1 small { display: none; }
}

em { color: var(--gold); }

nav {
  display: flex;
  gap: 6px;
}

.animal {
  display: inline-flex;
  align-items: center;
  justify-content: center;
  gap: 6px;
  min-height: 40px;
  padding: 0 16px;
  border: 1px solid var(--edge);
  border-radius: 20px;
  background: var(--panel);
  font-size: 0.9rem;
  font-weight: 500;
}

button.animal:hover { border-color: var(--gold); }

.animal[aria-current] {
  border-color: var(--gold);
  background: var(--gold);
  color: var(--night);
}

.animal.is-out-of-sight {
  border-style: dashed;
  background: none;
  color: var(--muted-foreground);
}

.open-album { justify-self: end; }
b { color: var(--gold); }

@media (max-width: 680px) {
  header { grid-template-columns: 1fr auto; }
  h1 { font-size: 1.25rem; }
  nav { grid-area: 2 / 1 / 3 / 3; }
  nav .animal { flex: 1; gap: 4px; padding: 0 4px; }
}
