@import "stet/look";

@palette { color: #f0c24b; gray: warm }

:root {
  --font-heading: "Iowan Old Style", "Palatino Linotype", Palatino, Charter, Georgia, serif;
  --radius: 10px;
  --night: #0d130f;
  --panel: #18211b;
  --edge: #2d3a30;
  --glass: rgb(13 19 15 / 0.84);
  --gold: #f0c24b;
}

body {
  margin: 0;
  background: var(--night);
}

.app {
  display: grid;
  grid-template: "stage" minmax(0, 1fr) / minmax(0, 1fr);
  gap: 10px 18px;
  height: 100dvh;
  padding: 10px 18px 14px;
}
