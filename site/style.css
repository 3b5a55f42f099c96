@import "stet/look";

@palette { color: #f0c24b; gray: warm }

:root {
  --font-heading: "Iowan Old Style", "Palatino Linotype", Palatino, Charter, Georgia, serif;
  --radius: 10px;
  --night: #0d130f;  /* panorama.stet repeats this, to paint with. */
  --panel: #18211b;
  --edge: #2d3a30;  /* easel.stet repeats this, to paint with. */
  --glass: rgb(13 19 15 / 0.84);
  --gold: #f0c24b;
  --bold-hatching: repeating-linear-gradient(135deg, var(--edge) 0 4px, var(--night) 4px 10px);
}

h1, h2, h3 { font-family: var(--font-heading); }

body {
  margin: 0;
  background: var(--night);
}

.app {
  display: grid;
  grid-template:
    "bar   bar" auto
    "stage notes" minmax(0, 1fr)
    "strip notes" auto
    / minmax(0, 1fr) 300px;
  gap: 10px 14px;
  height: 100dvh;
  background: var(--night);
  padding: 10px 18px 14px;
}

@media (max-width: 860px) {
  .app {
    grid-template: "bar" auto "stage" max(64svh, 280px) "strip" auto "notes" auto / minmax(0, 1fr);
    gap: 8px;
    height: auto;
    min-height: 100dvh;
    padding: 8px;
  }
}

/* The frame of the album and of a comparison. */
.folio {
  max-width: none;
  max-height: calc(100dvh - 24px);
  padding: 0;
  border: 1px solid var(--edge);
  border-radius: 16px;
  background: var(--panel);
}

.folio::backdrop { background: rgb(5 8 6 / 0.7); }

.folio .top {
  position: sticky;
  top: 0;
  margin: 0;
  display: flex;
  align-items: center;
  gap: 8px;
  padding: 12px clamp(12px, 2.5vw, 28px);
  border-bottom: 1px solid var(--edge);
  background: var(--panel);
}

.folio h2 { flex: 1; margin: 0; font-size: 1.25rem; font-weight: 500; }

.folio h2 span {
  display: inline-block;
  color: var(--muted-foreground);
  font: 0.85rem var(--font-sans);
}
