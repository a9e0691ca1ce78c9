footer {
  display: flex;
  gap: 0.5rem 1rem;
  align-items: center;
  font-variant-numeric: tabular-nums;
  line-height: 1.2;
}

small { color: var(--dim) }
.clock { width: 8.5rem }
.aim { width: 6.5rem }
.clock, .aim { flex: none; white-space: nowrap }
.commentary { flex: 1; margin: 0 }

#turn {
  padding-inline: 0.6em;
  border-radius: 1em;
  background: var(--cook);
  color: var(--night);
  white-space: nowrap;
}

.energy { flex: 0 1 7rem; white-space: nowrap }
.energy-bar {
  display: flex;
  height: 0.55rem;
  margin-block: 0.35rem 0.2rem;
  overflow: hidden;
  border-radius: 1rem;
  background: #ffffff1c;
}
.kept { background: #7cb86a }
.spent { background: var(--cook) }

.pepper { flex: none }
.pepper[aria-pressed="true"] { border-color: #ff7a66; background: #c42a1c; color: #fff }

button { min-height: 2.9rem; font-weight: 700 }
.fan { min-width: 8rem; font-size: 1.15rem }
.blue .fan { border-color: var(--cook); outline-color: var(--cook); background: var(--cook) }

@media (max-width: 56rem), (max-height: 30rem) {
  footer { gap: 0.35rem 0.5rem; font-size: 0.8rem }
  .clock { width: 6.6rem }
  .aim { width: 5.2rem }
  .energy { flex-basis: 5rem }
  button { padding-inline: 0.6rem }
  .fan { min-width: 4.8rem }
}

/* The commentary needs the icons' room. */
@media (max-width: 44rem) {
  button :global(svg) { display: none }
}

@media (max-width: 39rem) and (orientation: landscape) {
  footer { flex-wrap: wrap; justify-content: space-between; gap: 0.1rem 0.25rem }
  .commentary { flex-basis: 100%; order: -1; text-align: center }
}

@media (max-width: 44rem) and (orientation: portrait) {
  footer { display: grid; grid-template-columns: 4.8rem 1fr auto auto; column-gap: 0.4rem }
  small { font-size: 0.72rem }
  button { padding-inline: 0.45rem }
  .fan { grid-column: 4; min-width: 18vw }
  .clock { grid-area: 1 / 1 }
  .commentary { grid-area: 1 / 2 / 2 / 5; margin-left: 1rem; text-align: right }
}
