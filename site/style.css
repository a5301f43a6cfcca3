@import "stet/look";
@palette { color: #7fa8d9; gray: cool; buttons: ink }

:root { --font-size: 14px; --spacing: 3.5px; }

.world { display: grid; grid-template: "map" 1fr / 1fr; height: 100dvh; }

/* These are the causes' colors from src/scene/colors.stet. */
.ada { --tint: #ff5c9e; }
.bruno { --tint: #38d9ff; }
.cleo { --tint: #ffa62b; }
.baggage { --tint: #9be85c; }
