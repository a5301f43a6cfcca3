.grow { flex: 1; }
.tinted { color: var(--tint); }
.departures { --background: #0a111c; --card: #0a111c; font-size: 13px; max-height: max(100dvh - 370px, 240px); }
