ul { list-style: none; margin: 0; padding: 0; font-size: 13px; }
li { display: grid; grid-template-columns: 7.5em 1fr 3.5em; align-items: center; margin: 3px 0; }
.bar { height: 7px; min-width: 2px; border-radius: 4px; background: var(--tint); }
.number { text-align: right; }
