.outline { container-type: inline-size; }

/* Every column but the name has a fixed width, so they line up however far a row is indented. */
.line { display: flex; align-items: center; line-height: 32px; }
.name { margin-inline-end: auto; min-width: 0; overflow: hidden; text-overflow: ellipsis; white-space: nowrap; }
.cell { flex: none; position: relative; width: 4.3rem; padding-inline-end: 0.6rem; text-align: end; font-variant-numeric: tabular-nums; }
.cell b { font-weight: inherit; }
.cell b.nothing { color: var(--muted-foreground); font-weight: 400; }
.missed b { color: var(--destructive); }
.waiting { background: color-mix(in srgb, var(--warning-mark) 12%, transparent); }
.name:has(+ .loose) { margin-inline-end: 0.5rem; }
.loose { flex: none; margin-inline-end: auto; padding-inline: 0.4rem; border: 1px dashed var(--input); border-radius: 1rem; color: var(--muted-foreground); font-size: 0.7rem; line-height: 1.4; }
.closed { padding-inline-end: 0.6rem; color: var(--muted-foreground); }

.titles { align-items: stretch; margin-top: 0.5rem; color: var(--muted-foreground); font-size: 0.75rem; line-height: 1.2; }
.titles > span { align-content: end; height: auto; padding-block: 0.4rem; }
.titles .waiting { border-radius: 0.4rem 0.4rem 0 0; }

.is-team { font-weight: 700; }
.is-team .name { color: var(--team); }
.is-stage .name { font-weight: 600; }

.spread { flex: none; position: relative; width: 19cqw; height: 12px; margin-inline: 0.25rem; }
.spread i { position: absolute; inset-inline-start: 0; background: var(--team); transition: width 0.4s; }
.bar { inset-block: 0; min-width: 2px; border-radius: 2px; }
.is-stage .bar { inset-block: 1px; opacity: 0.8; }
.is-status .bar { inset-block: 3px; opacity: 0.65; }
.whisker { inset-block: 5.5px; opacity: 0.5; }

@container (width < 50rem) { .spread { display: none; } }
@container (width < 40rem) {
  .minor { display: none; }
  .cell { width: 3.7rem; }
}
