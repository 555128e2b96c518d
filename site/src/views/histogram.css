p { color: var(--muted-foreground); font-size: 0.8rem; }
strong { display: block; color: var(--team); font-size: 0.9rem; }
strong.warning { color: var(--warning); }

.bars, .axis { display: grid; grid-auto-flow: column; grid-auto-columns: minmax(0, 1fr); gap: 3px; font-size: 0.7rem; text-align: center; }
.axis { border-block: 1px solid var(--border); color: var(--muted-foreground); line-height: 1.9; white-space: nowrap; }

.complete { margin-top: 0.5rem; }
.complete > div { display: flex; flex-direction: column-reverse; }
.complete i { border-radius: 3px 3px 0 0; background: var(--team); }

.waiting { margin-bottom: 0.25rem; }
.waiting i { display: block; border-radius: 0 0 3px 3px; background: var(--warning-mark); }
