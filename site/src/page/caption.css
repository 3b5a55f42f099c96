.caption {
  position: absolute;
  inset: auto 12px 16px;
  display: flex;
  align-items: center;
  justify-content: center;
  gap: 4px 14px;
  width: fit-content;
  min-height: 52px;
  margin-inline: auto;
  padding: 6px 20px;
  border-radius: 26px;
  background: var(--glass);
  pointer-events: none;
}

.caption:has(button) { padding-right: 7px; }

.caption.is-idle {
  min-height: 0;
  font-size: 0.85rem;
}

p { margin: 0; text-align: center; }

button {
  flex: none;
  min-height: 38px;
  border-radius: 19px;
  pointer-events: auto;
}
