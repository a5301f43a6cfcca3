.grow { flex: 1; }
.tinted { color: var(--tint); }
.departures { font-size: 13px; max-height: max(100dvh - 370px, 240px); }
.departures :global(:is(th, td)) { padding-inline: 6px; background: #0a111c; }
.row-link { white-space: nowrap; }
