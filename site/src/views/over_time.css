.over-time { container-type: inline-size; --gap: 0.5rem; }

b { font-weight: inherit; }
.missed { color: var(--destructive); }
.nothing { color: var(--muted-foreground); }
.bar { display: block; height: 12px; min-width: 2px; border-radius: 2px; background: var(--team); }
.row-link { text-align: start; }

/* These restyle the cells that extra/data_table draws. */
.over-time :global(td) { height: 32px; padding-block: 0; }
.over-time :global(.scaled) { width: 28%; }
.over-time :global(tr:has([aria-current="true"])) { --row-background: color-mix(in srgb, var(--team) 14%, var(--card)); font-weight: 700; }

/* A narrow table keeps the three figures that a narrow outline does. */
@container (width < 50rem) {
  .over-time :global(tr > *) { padding-inline: 0.3rem; white-space: normal; }
}
@container (width < 40rem) {
  .over-time :global(.minor) { display: none; }
  .over-time :global(.scaled) { width: 16%; }
  .over-time :global(th) { font-size: 0.75rem; }
  b { white-space: nowrap; }
}
