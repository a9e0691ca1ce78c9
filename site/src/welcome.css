footer { display: flex; flex-wrap: wrap; gap: 0.5rem 2rem; align-items: center; justify-content: center }
p { flex: 0 1 42rem; margin: 0; line-height: 1.35 }
b { color: var(--orange) }
.ways-in { display: flex; gap: 0.5rem }
button { min-height: 2.9rem; padding-inline: 1.5rem; font-size: 1.15rem; font-weight: 700 }

@media (orientation: landscape) {
  footer { flex-wrap: nowrap }
  .ways-in { flex: none }
}

@media (max-width: 56rem) {
  p { font-size: 0.85rem; text-align: center }
  button { padding-inline: 0.8rem; font-size: 1rem }
}

@media (max-width: 39rem) and (orientation: landscape) {
  footer { gap: 0.5rem }
  .ways-in { flex-direction: column; gap: 0.3rem }
  button { min-height: 2.3rem; padding-inline: 0.6rem }
}
