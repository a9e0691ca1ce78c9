footer {
  display: flex;
  gap: 0.5rem 1rem;
  align-items: center;
  font-variant-numeric: tabular-nums;
  line-height: 1.2;
}

small { color: var(--dim) }
.clock { width: 8.5rem }
.aim { width: 6.5rem }
.clock, .aim { flex: none; white-space: nowrap }
.commentary { flex: 1; margin: 0 }

button { min-height: 2.9rem; font-weight: 700 }
.fan { min-width: 8rem; font-size: 1.15rem }

@media (max-width: 56rem) {
  footer { gap: 0.35rem 0.6rem; font-size: 0.85rem }
  .clock { width: 7.5rem }
}

@media (max-width: 44rem) and (orientation: portrait) {
  footer { flex-wrap: wrap }
  .commentary { flex-basis: calc(100% - 8.5rem); height: 2.4em; align-content: center; text-align: right }
  .aim { flex: 1 }
  .fan { min-width: 5.5rem }
}
