@import "stet/look";
@palette { color: #7fa8d9; gray: cool; buttons: ink }

:root { --font-size: 14px; --spacing: 3.5px; }

.world { display: grid; grid-template: "map" 1fr / 1fr; height: 100dvh; }
