.caption {
  position: absolute;
  inset: auto 12px 16px;
  display: flex;
  align-items: center;
  justify-content: center;
  gap: 4px 14px;
  width: fit-content;
  min-height: 52px;
  margin-inline: auto;
  padding: 6px 20px;
  border-radius: 26px;
  background: var(--glass);
  pointer-events: none;
}

.caption:has(button) { padding-right: 7px; }

.caption.is-idle {
  min-height: 0;
  font-size: 0.85rem;
}

/* On a phone on its side, the dog sits at the bottom of the opening view, just left of the middle. */
@media (orientation: landscape) and (max-height: 560px) {
  .caption.is-idle { left: 54%; margin-right: 0; }
}

p { margin: 0; text-align: center; }

button {
  flex: none;
  min-height: 38px;
  border-radius: 19px;
  pointer-events: auto;
}
