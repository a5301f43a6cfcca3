/* Nothing above the sliders may change its height or scroll the panel while one is dragged. */
.overview { display: flex; flex-direction: column; gap: inherit; overflow-anchor: none; }
.shares { display: flex; height: 8px; margin: 10px 0 6px; border-radius: 4px; overflow: hidden; }
.shares span { background: var(--tint); transition: flex-grow 0.3s; }
.causes { display: grid; grid-template-columns: 1fr 1fr; column-gap: 18px; }
.entry { display: flex; justify-content: space-between; width: calc(100% + 12px); margin: 0 -6px; padding: 3px 6px; border-radius: 5px; white-space: nowrap; }
.entry:hover { background: #ffffff14; }
.entry b { color: var(--tint); }
.puzzled { min-height: calc(4lh + 66px); }
