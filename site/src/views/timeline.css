footer { grid-area: timeline; display: flex; gap: 20px; padding: 10px 20px 6px; border-top: 1px solid #ffffff18; }
.controls { display: flex; flex-direction: column; justify-content: center; gap: 4px; }
.controls .row { --gap: 4px; flex-wrap: nowrap; }
.clock { font-size: 34px; font-weight: 600; line-height: 1; }
.zone { font-size: 11px; }
.day { flex: 1; min-width: 0; container-type: inline-size; }

.chart { position: relative; height: 58px; }
.chart svg, .chart input { position: absolute; inset: 0; width: 100%; height: 100%; margin: 0; }
.chart input { opacity: 0; cursor: ew-resize; }
.chart:has(:focus-visible) { outline: 2px solid var(--ring); }
polygon { fill: var(--tint); }
.future { position: absolute; inset: -4px 0 -42px auto; border-left: 1.5px solid white; background: linear-gradient(#0a111c70 62px, transparent 0); pointer-events: none; }
.caption { position: absolute; top: 0; right: 0; }
.caption, .hours { font-size: 11px; color: var(--muted-foreground); }
.hours { display: flex; }
.hours span { width: calc(400% / var(--hours)); padding-left: 4px; border-left: 1px solid #ffffff30; line-height: 14px; }

input { appearance: none; display: block; width: 100%; min-height: 0; margin: 0; padding: 0; border: 0; }
.chart input::-webkit-slider-thumb { appearance: none; width: 2px; height: 58px; }
.chart input::-moz-range-thumb { width: 2px; height: 58px; }

/* A storm's thumb is as wide as the three hours that it lasts. */
.lane { height: 14px; background: linear-gradient(#ffffff14 0 0) center / 100% 1px no-repeat; cursor: grab; }
.lane::-webkit-slider-runnable-track { height: 8px; background: none; }
.lane::-webkit-slider-thumb { appearance: none; width: calc(300cqw / var(--hours)); height: 8px; margin: 0; border: 0; border-radius: 4px; box-shadow: none; background: var(--tint); }
.lane::-moz-range-thumb { width: calc(300cqw / var(--hours)); height: 8px; border: 0; border-radius: 4px; background: var(--tint); }

@media (max-width: 760px) {
  footer { gap: 10px; padding-inline: 12px; border-bottom: 1px solid #ffffff18; }
  .hours { font-size: 9px; }
}
