.help { width: min(38rem, 100vw - 1.5rem); max-width: none }
header { display: flex; align-items: center; justify-content: space-between }
h2 { margin: 0 }
b { color: var(--orange) }
li + li { margin-top: 0.35rem }

@media (pointer: coarse) {
  .help :global(dl) { display: none }
}
