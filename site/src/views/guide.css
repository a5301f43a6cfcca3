ul { list-style: none; margin: 0; padding: 0; }
li { display: flex; align-items: center; gap: 12px; margin: 8px 0; }
li :global(svg) { flex: none; width: 22px; height: 22px; color: var(--tint); }
h2 { outline: none; }
