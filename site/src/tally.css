b, span { color: var(--cook) }
