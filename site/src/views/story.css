ol { list-style: none; margin: 0; padding: 0; }
li { position: relative; margin: 0 0 0 10px; padding: 0 0 14px 20px; border-left: 1px solid #ffffff30; font-size: 13px; }
li:last-child { border-color: transparent; }
li .step { position: absolute; left: -10px; top: 0; }
li > button { font-size: 14px; font-weight: 600; line-height: 19px; }
.share { color: var(--muted-foreground); }
.reason b { color: var(--tint); }
.rescue, .reserve, .timeout { font-style: italic; color: var(--muted-foreground); }
.rescue button { font: inherit; text-decoration: underline; }
