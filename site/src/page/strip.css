.strip {
  grid-area: strip;
  position: relative;
  height: 72px;
  overflow: hidden;
  border-radius: 10px;
  user-select: none;
}

canvas {
  position: absolute;
  width: 100%;
  height: 100%;
  cursor: pointer;
}

.blind, .window {
  position: absolute;
  inset-block: 0;
  pointer-events: none;
}

.blind {
  display: grid;
  place-content: center;
  overflow: hidden;
  background: repeating-linear-gradient(135deg, var(--panel) 0 6px, #121914 6px 12px);
  color: var(--muted-foreground);
  font-size: 0.75rem;
  transition: width 600ms;
}

/* The hatching stays, and is as bold as a comparison's, but the word takes her own colors. */
@media (forced-colors: active) {
  .blind {
    background: var(--bold-hatching);
    forced-color-adjust: none;
  }

  .blind span { forced-color-adjust: auto; }
}

.left { left: 0; }
.right { right: 0; }

.window {
  left: 50%;
  border: 2px solid var(--gold);
  border-radius: 6px;
  translate: -50%;
}

@media (max-width: 860px), (max-height: 560px) {
  .strip { height: 40px; }
  .blind { font-size: 0; }
}
