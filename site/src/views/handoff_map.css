.map-frame { container-type: inline-size; }
.map { overflow-x: auto; }

/* The hint has no height unless the map needs more than its frame's width. */
.scroll-hint { height: clamp(0rem, (var(--least-width) - 100cqw) * 999, 1.75rem); overflow: hidden; display: flex; align-items: center; justify-content: end; gap: 0.35rem; margin: 0; color: var(--primary-text); font-size: 0.85rem; font-weight: 600; }

.parts { display: grid; grid-auto-flow: column; grid-auto-columns: minmax(0, 1fr); }

.part { container-type: inline-size; margin-inline: 0.4rem; padding: 0.5rem 0.8rem 0.7rem; border: 1px solid color-mix(in srgb, var(--team) 45%, transparent); border-radius: 0.75rem; background: color-mix(in srgb, var(--team) 7%, var(--card)); }
.part header { display: flex; align-items: center; justify-content: space-between; min-height: 1.9rem; }
.title { min-width: 0; color: var(--team); font-weight: 700; overflow-wrap: anywhere; }
.part .ghost { flex: none; margin-inline-end: -0.5rem; }
.part p { margin: 0; color: var(--muted-foreground); font-size: 0.8rem; }
.part strong { color: var(--foreground); }
.part b { color: var(--foreground); font: 700 1.6rem / 1.3 var(--font-heading); }
.part .waiting { color: var(--warning); }

@container (width < 12rem) { .ghost span { display: none; } }

svg[role="group"] { display: block; width: 100%; color: var(--input); fill: currentColor; }
svg[role="group"].back { color: var(--destructive); }
.arc { fill: none; stroke: currentColor; }
text { fill: var(--muted-foreground); font-size: 11.5px; text-anchor: middle; dominant-baseline: central; stroke: var(--paper); stroke-width: 4px; paint-order: stroke; }
.back text { fill: currentColor; }
