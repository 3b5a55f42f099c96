form {
  display: flex;
  flex-flow: row wrap;
  align-items: center;
  gap: 6px 8px;
  max-width: none;
  margin: 0;
}

input { flex: 1 1 10rem; width: auto; min-width: 0; max-width: 22rem; }
p { flex: 1 1 16rem; margin: 0 4px; color: var(--gold); font-size: 0.85rem; }
p.is-refusal { color: #ff9d8a; }
