@import "stet/look";

@palette { color: #f58a1f; gray: warm }

:root {
  --night: #190f20;
  --cream: #fdf0d8;
  --font-heading: "Cooper Black", Rockwell, Georgia, "DejaVu Serif", serif;
  --radius: 12px;
}

body {
  background: radial-gradient(ellipse at 50% 45%, #34192f, var(--night) 75%) var(--night);
}

main {
  display: grid;
  grid-template: auto minmax(14rem, 1fr) auto / minmax(0, 1fr);
  gap: 0.6rem;
  height: 100dvh;
  padding: 0.75rem 1rem;
  background: none;
  color: var(--cream);
}

/* The canvas is as large as fits, in the shape of the market's 29 by 17 tiles. */
.stage {
  --shape: 29 / 17;
  container-type: size;
  display: grid;
  place-items: center;
}

#market {
  width: min(100cqw, 100cqh * var(--shape));
  height: min(100cqh, 100cqw / (var(--shape)));
  border-radius: 10px;
  box-shadow: 0 10px 40px #0009;
  cursor: crosshair;
  touch-action: none;
}

@media (orientation: portrait) {
  .stage { --shape: 17 / 29 }
}
