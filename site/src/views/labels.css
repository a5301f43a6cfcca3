.labels { position: absolute; inset: 0; pointer-events: none; font-size: 11px; line-height: 1.3; }
.labels > span { position: absolute; translate: -50% -50%; white-space: nowrap; text-align: center; }
.city { color: #c9d4e0; text-shadow: 0 0 3px #050a12, 0 1px 2px #050a12, 0 0 6px #050a12; }
.hub { color: white; font-weight: 600; font-size: 12px; }
.storm { padding: 1px 7px; border-radius: 1em; color: var(--tint); background: #0a111cb0; }
.backups { position: absolute; top: 100%; left: 50%; translate: -50%; display: grid; gap: 1px; justify-items: center; }
.spares, .reserves { padding: 0 5px; border-radius: 1em; font-size: 10px; color: #0a111c; background: #fff0b8; text-shadow: none; }
.notice { padding: 0 6px; border-radius: 1em; font-size: 10px; color: #fff0b8; background: #0a111cc0; transition: top 0.17s linear; }
.timeout { color: white; background: #8f1d1dd8; }
.faded { opacity: 0.3; }
.raging { color: #0a111c; background: var(--tint); font-weight: 600; }

@media (max-width: 760px) {
  .labels, .hub { font-size: 9px; }
}
