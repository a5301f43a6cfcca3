.map { grid-area: map; position: relative; overflow: hidden; background: #0d2238; user-select: none; }
canvas { position: absolute; inset: 0; width: 100%; height: 100%; touch-action: none; }
canvas:focus-visible { outline: 2px solid var(--ring); outline-offset: -2px; }
.no-gpu { position: absolute; inset: 1rem 1rem auto; text-align: center; }
