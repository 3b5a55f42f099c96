div { display: contents; }

p {
  position: fixed;
  inset: 0;
  width: fit-content;
  max-width: calc(100vw - 48px);
  height: fit-content;
  margin: auto;
  background: var(--panel);
}
