.stage {
  grid-area: stage;
  position: relative;
  overflow: hidden;
  border-radius: 14px;
  background: var(--night);
  user-select: none;
}

canvas {
  position: absolute;
  inset: 0;
  width: 100%;
  height: 100%;
  border-radius: inherit;
  outline-color: rgb(255 255 255 / 0.35);
  outline-offset: -2px;
  cursor: grab;
  touch-action: none;
}

canvas.is-held { cursor: grabbing; }

.reticle {
  position: absolute;
  inset: calc(50% - 9px) auto auto calc(50% - 9px);
  width: 18px;
  height: 18px;
  border: 1.5px solid rgb(255 255 255 / 0.9);
  border-radius: 50%;
  box-shadow: 0 0 0 1px rgb(0 0 0 / 0.35), inset 0 0 0 1px rgb(0 0 0 / 0.35);
  pointer-events: none;
}

#direction {
  position: absolute;
  inset: 12px auto auto 12px;
  margin: 0;
  padding: 4px 10px;
  border-radius: 20px;
  background: var(--glass);
  font-size: 0.75rem;
  font-variant-numeric: tabular-nums;
  pointer-events: none;
}

.compare {
  position: absolute;
  inset: 44px auto auto 12px;
  min-height: 40px;
  border: 0;
  border-radius: 20px;
  background: var(--glass);
}

.compare:hover { color: var(--gold); }

.zoom {
  position: absolute;
  inset: 12px 12px auto auto;
  display: grid;
  justify-items: center;
  border-radius: 22px;
  background: var(--glass);
  font-size: 0.75rem;
  font-variant-numeric: tabular-nums;
}

.zoom button {
  width: 44px;
  height: 44px;
  padding: 0;
  border: 0;
  border-radius: 50%;
  background: none;
  box-shadow: none;
}

.waiting {
  position: absolute;
  inset: 56% 0 auto;
  color: var(--muted-foreground);
  font: italic 1.2rem var(--font-heading);
  text-align: center;
}

.outline {
  position: absolute;
  border: 2px solid white;
  border-radius: 14px;
  box-shadow: 0 0 0 1px rgb(0 0 0 / 0.4), inset 0 0 0 1px rgb(0 0 0 / 0.4);
  translate: -50% -50%;
  pointer-events: none;
}

.stage:has(.outline) .reticle { opacity: 0; }

/* The lids are the shadow around an oval, which is larger than the picture while they're open. */
.eyelids {
  position: absolute;
  inset: -32% -26%;
  border-radius: 50%;
  box-shadow: 0 0 0 100vmax var(--night), inset 0 0 60px 24px var(--night);
  transition: inset 700ms ease-out;
  pointer-events: none;
}

.eyelids.is-shut {
  inset: 50% -26%;
  transition: inset 400ms ease-in;
}

@media (prefers-reduced-motion: reduce) {
  .eyelids, .eyelids.is-shut { transition: none; }
}
