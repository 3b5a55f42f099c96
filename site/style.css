@import "stet/look";

@palette { color: #f0c24b; gray: warm }

:root {
  --font-heading: "Iowan Old Style", "Palatino Linotype", Palatino, Charter, Georgia, serif;
  --radius: 10px;
  --night: #0d130f;
  --panel: #18211b;
  --edge: #2d3a30;
  --glass: rgb(13 19 15 / 0.84);
  --gold: #f0c24b;
}

h1, h2, h3 { font-family: var(--font-heading); }

body {
  margin: 0;
  background: var(--night);
}

.app {
  display: grid;
  grid-template:
    "bar    bar" auto
    "stage  notes" minmax(0, 1fr)
    "ribbon notes" auto
    / minmax(0, 1fr) 300px;
  gap: 10px 14px;
  height: 100dvh;
  background: var(--night);
  padding: 10px 18px 14px;
}

@media (max-width: 860px) {
  .app {
    grid-template: "bar" auto "stage" max(64svh, 280px) "ribbon" auto "notes" auto / minmax(0, 1fr);
    gap: 8px;
    height: auto;
    min-height: 100dvh;
    padding: 8px;
  }
}
