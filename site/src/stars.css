.stars { display: inline-flex; gap: 0.1em; color: #ffffff40 }
.earned { color: #ffcf3f }
.earned :global(svg) { fill: currentColor }
