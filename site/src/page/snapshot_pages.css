section {
  display: grid;
  grid-template-columns: minmax(0, 1fr);
  gap: 28px;
  padding-top: 24px;
  border-top: 1px solid var(--edge);
  outline: none;
  scroll-margin-top: 5rem;  /* This clears the album's top bar, even when that wraps. */
}

article { display: grid; grid-template-columns: minmax(0, 1fr); gap: 12px; margin: 0; }
header { display: flex; flex-wrap: wrap; align-items: center; gap: 4px 8px; }
.title { flex: 1 1 16rem; min-width: 0; }
.buttons { display: flex; gap: 8px; }

/* A title shows just as it was typed. */
h3 {
  margin: 0;
  font-size: 1.6rem;
  font-weight: 500;
  white-space: pre-wrap;
  overflow-wrap: anywhere;
}

dialog h2 { margin-bottom: 14px; }
small { color: var(--muted-foreground); }
p { margin: 0; }
