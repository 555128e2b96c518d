.overview { display: grid; grid-template-columns: minmax(0, 25rem) minmax(0, 1fr); gap: 1rem 2.5rem; align-items: center; }
.finding { display: grid; gap: 0.6rem; align-self: start; padding-top: 1.25rem; overflow-wrap: anywhere; }
nav { display: flex; flex-wrap: wrap; align-items: center; gap: 0.25rem; color: var(--muted-foreground); }
h2 { margin: 0; font-size: clamp(1.6rem, 2.8vw, 2.3rem); line-height: 1.12; }
em { color: var(--team); font-style: normal; }
p { margin: 0; font-size: 1rem; }

/* More than three cards need the page's whole width. */
.stacked { grid-template-columns: minmax(0, 1fr); }
.stacked .finding { padding-top: 0; }

@media (width < 60rem) { .overview { grid-template-columns: minmax(0, 1fr); } }
