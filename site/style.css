@import "stet/look";
@palette { color: #7fa8d9; gray: cool; buttons: ink }

:root { --font-size: 14px; --spacing: 3.5px; }

.world {
  display: grid;
  grid-template: "panel map" minmax(0, 1fr) "panel timeline" auto / 340px minmax(0, 1fr);
  height: 100dvh;
  background: #0a111c;
  font-variant-numeric: tabular-nums;
}

aside { grid-area: panel; display: flex; flex-direction: column; min-height: 0; border-right: 1px solid #ffffff18; outline: none; }
aside > header { display: flex; flex: 0 0 54px; align-items: center; justify-content: space-between; padding: 6px 20px 0; }
.subject { display: flex; flex-direction: column; gap: 14px; padding: 4px 20px 16px; overflow-y: auto; }
/* A scrollbar that came and went would change the width of a slider that's being held. */
.subject:has(.overview) { scrollbar-gutter: stable; }
.subject > * { flex: none; }
h1 { font: italic 21px Georgia, "Times New Roman", serif; letter-spacing: 0; color: #fff0b8; }
h2 { font-size: 19px; }
h1, h2, p { margin: 0; }
h3 { margin: 0 0 8px; font-size: 11px; font-weight: 600; letter-spacing: 0.06em; text-transform: uppercase; color: var(--muted-foreground); }
aside section { padding-top: 14px; border-top: 1px solid #ffffff18; }
.verdict { font-size: 26px; font-weight: 700; line-height: 1; color: var(--tint, inherit); }

/* A flight's number in a story is the same on the map and in the panel. */
.step { width: 19px; border-radius: 50%; font-size: 11px; font-weight: 700; line-height: 19px; text-align: center; color: #0a111c; background: white; }

/* These are the causes' colors from src/scene/colors.stet. */
.ada { --tint: #ff5c9e; }
.bruno { --tint: #38d9ff; }
.cleo { --tint: #ffa62b; }
.baggage { --tint: #9be85c; }

@media (max-width: 760px) {
  .world { grid-template: "map" minmax(220px, 42dvh) "timeline" auto "panel" minmax(160px, 1fr) / minmax(0, 1fr); }
  aside { border: 0; }
  aside > header { flex-basis: 42px; }
}
