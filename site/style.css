@import "stet/look";

@palette { color: #f0c24b; gray: warm }

:root {
  --font-heading: "Iowan Old Style", "Palatino Linotype", Palatino, Charter, Georgia, serif;
  --radius: 10px;
  --night: #0d130f;
  --panel: #18211b;
  --edge: #2d3a30;
  --glass: rgb(13 19 15 / 0.84);
  --gold: #f0c24b;
}

/* Toasts stay clear of the caption, which is at the bottom. */
.toasts { --toasts-inset: 76px auto auto 50%; translate: -50%; }

body {
  margin: 0;
  background: var(--night);
}

.app {
  display: grid;
  grid-template: "bar" auto "stage" minmax(0, 1fr) / minmax(0, 1fr);
  gap: 10px 18px;
  height: 100dvh;
  background: var(--night);
  padding: 10px 18px 14px;
}
