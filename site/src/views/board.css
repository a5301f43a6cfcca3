.grow { flex: 1; }
.tinted { color: var(--tint); }
.departures { max-height: max(100dvh - 370px, 240px); }
