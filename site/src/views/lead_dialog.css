.lanes { display: grid; grid-template-columns: auto minmax(0, 1fr); gap: 3px 0.75rem; align-items: center; }
.lane { position: relative; height: 2rem; border-radius: 4px; background: var(--muted); }
.lane > div { position: absolute; overflow: hidden; border-radius: 4px; outline: 1px solid var(--popover); background: color-mix(in srgb, var(--team) 28%, var(--popover)); font-size: 0.75rem; line-height: 2rem; text-indent: 0.4rem; text-overflow: ellipsis; white-space: nowrap; }
.lane-team > div { background: var(--team); color: var(--popover); font-weight: 700; }

.stays { margin: 0; padding: 0; list-style: none; font-variant-numeric: tabular-nums; }
.stays li { display: grid; grid-template-columns: minmax(0, 12rem) 1fr auto; gap: 0.75rem; margin: 0; padding-block: 0.35rem; border-top: 1px solid var(--border); }
.stays strong { color: var(--team); }
