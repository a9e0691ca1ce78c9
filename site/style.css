@import "stet/look";

@palette { color: #f58a1f; gray: cool }

:root {
  --night: #190f20;
  --cream: #fdf0d8;
  --dim: #c4aeb4;
  --orange: #ff9a2e;
  --teal: #3fd6e0;
  --font-heading: "Cooper Black", Rockwell, Georgia, "DejaVu Serif", serif;
  --radius: 12px;
}

body {
  background: radial-gradient(ellipse at 50% 45%, #34192f, var(--night) 75%) var(--night);
}

main {
  display: grid;
  grid-template: auto minmax(7rem, 1fr) auto / minmax(0, 1fr);
  gap: 0.6rem;
  height: 100dvh;
  padding: 0.75rem 1rem;
  background: none;
  color: var(--cream);
}

main > header, main > footer { width: min(100%, 70rem); margin-inline: auto }

main > header {
  display: grid;
  grid-template-columns: 1fr minmax(0, 32rem) 1fr;
  gap: 0.3rem 1.5rem;
  align-items: center;
}

h1 { margin: 0; font-size: 1rem; line-height: 1.05; white-space: nowrap }
h1 em { display: block; color: var(--orange); font-size: 2.1rem; font-style: normal }

.toolbar { display: flex; justify-content: end }

dialog { border: 1px solid #ffffff24; background: #26152c; color: var(--cream) }
dialog::backdrop { background: #0d0612a0 }

.orange { --cook: var(--orange) }
.blue { --cook: var(--teal) }

/* The canvas is as large as fits, in the shape of the market's 29 by 17 tiles. */
.stage {
  --shape: 29 / 17;
  container-type: size;
  display: grid;
  place-items: center;
}

#market {
  grid-area: 1 / 1;
  width: min(100cqw, 100cqh * var(--shape));
  height: min(100cqh, 100cqw / (var(--shape)));
  border-radius: 10px;
  box-shadow: 0 10px 40px #0009;
  cursor: crosshair;
  touch-action: none;
}

.hint {
  grid-area: 1 / 1;
  align-self: end;
  margin: 0 0 0.2rem;
  padding: 0.25rem 1rem;
  border-radius: 2rem;
  background: var(--cream);
  color: var(--night);
  font-weight: 700;
  pointer-events: none;
}

.for-touch { display: none }

@media (pointer: coarse) {
  .for-mouse { display: none }
  .for-touch { display: inline }
}

@media (orientation: portrait) {
  .stage { --shape: 17 / 29 }
}

@media (max-width: 44rem) and (orientation: portrait) {
  main { gap: 0.5rem; padding: 0.4rem 0.6rem 0.6rem }
  main > header { grid-template-columns: 1fr auto; gap: 0 }
  main > header > section { grid-area: 2 / 1 / 3 / 3 }
  h1, h1 em { display: inline; font-size: min(1.15rem, 4.6vw) }
  .toolbar button:not(.icon) svg { display: none }
  .hint { padding-block: 0.1rem; font-size: 0.8rem }
}

/* The title gives its room to the scores, but a screen reader still finds it. */
@media (max-width: 39rem) and (orientation: landscape) {
  main { padding-inline: 0.6rem }
  main > header { grid-template-columns: minmax(0, 1fr) auto; column-gap: 0 }
  h1 { position: absolute; clip-path: inset(50%) }
  .toolbar button:not(.icon) svg { display: none }
}

@media (max-height: 30rem) {
  main { gap: 0.3rem; padding-block: 0.25rem }
  .hint { margin: 0; padding-block: 0; font-size: 0.7rem }
}

@media (orientation: landscape) and ((max-height: 30rem) or (max-width: 44rem)) {
  h1 em { font-size: 1.4rem }
}
