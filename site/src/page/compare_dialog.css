/* All four pictures fit the window's height, unless that would make them too small to study. */
.comparison { width: min(clamp(800px, 150dvh - 280px, 1500px), 100vw - 16px); }

.pictures { display: grid; gap: 12px; margin: 0; padding: 14px clamp(12px, 2.5vw, 28px); }
