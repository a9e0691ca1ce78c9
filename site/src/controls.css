footer {
  display: flex;
  gap: 0.5rem 1rem;
  align-items: center;
  font-variant-numeric: tabular-nums;
  line-height: 1.2;
}

small { color: var(--dim) }
.clock { width: 8.5rem }
.aim { width: 6.5rem }
.clock, .aim { flex: none; white-space: nowrap }
.commentary { flex: 1; margin: 0 }

.energy { flex: 0 1 7rem; white-space: nowrap }
.energy-bar {
  display: flex;
  height: 0.55rem;
  margin-block: 0.35rem 0.2rem;
  overflow: hidden;
  border-radius: 1rem;
  background: #ffffff1c;
}
.kept { background: #7cb86a }
.spent { background: var(--orange) }

.pepper { flex: none }
.pepper[aria-pressed="true"] { border-color: #ff7a66; background: #c42a1c; color: #fff }

button { min-height: 2.9rem; font-weight: 700 }
.fan { min-width: 8rem; font-size: 1.15rem }

@media (max-width: 56rem) {
  footer { gap: 0.35rem 0.6rem; font-size: 0.85rem }
  .clock { width: 7.5rem }
}

@media (max-width: 44rem) and (orientation: portrait) {
  footer { flex-wrap: wrap }
  .commentary { flex-basis: calc(100% - 8.5rem); height: 2.4em; align-content: center; text-align: right }
  .aim { width: 5.4rem }
  .energy { flex: 1 }
  button { padding-inline: 0.6rem }
  .pepper :global(svg) { display: none }
  .fan { min-width: 5rem }
}
