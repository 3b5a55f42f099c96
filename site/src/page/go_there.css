/* The shield is a fingertip wide, since two taps seldom land on the same spot. */
div {
  position: fixed;
  width: 48px;
  height: 48px;
  translate: -50% -50%;
  touch-action: none;
}
