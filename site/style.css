@import "stet/look";

@palette { color: #17656b; gray: warm }

:root {
  --font-heading: Charter, "Iowan Old Style", Georgia, serif;
  --paper: light-dark(#f6f3ec, #141311);
}

h2 { font-family: var(--font-heading); }
body { background: var(--paper); }

/* Each team has a color, which everything inside it shares. */
.team-0 { --team: light-dark(#77736b, #a09b91); }
.team-1 { --team: light-dark(#7a4fb5, #b899ea); }
.team-2 { --team: light-dark(#147d82, #55c2c4); }
.team-3 { --team: light-dark(#2f62c4, #86acf5); }
.team-4 { --team: light-dark(#b03d7c, #ec8dbd); }
.team-5 { --team: light-dark(#587a1c, #a5c765); }

.page { max-width: 92rem; margin-inline: auto; padding: 0 clamp(0.6rem, 2vw, 1.75rem) 3rem; }
.page > main { display: grid; grid-template-columns: minmax(0, 1fr); gap: 1rem; }

.masthead { display: flex; flex-wrap: wrap; align-items: center; gap: 0.5rem 1rem; padding-block: 0.9rem; }
.masthead h1 { display: flex; align-items: center; gap: 0.4rem; margin: 0; font-size: 1.25rem; color: var(--primary-text); }
.dataset { margin: 0; margin-inline-end: auto; color: var(--muted-foreground); }

.panel { padding: 1rem; border: 1px solid var(--border); border-radius: 0.75rem; background: var(--card); }
.panel > header { display: flex; flex-wrap: wrap; align-items: center; gap: 0.25rem 0.75rem; }
.panel :is(h2, h3, p) { margin: 0; }
.panel h2 { font-size: 1.2rem; overflow-wrap: anywhere; }

/* These restyle the rows that extra/tree_view draws. */
.outline .tree-row { height: 32px; padding-inline-end: 0; }
.outline .tree-text { display: block; flex: 1; min-width: 0; }
.outline .tree-row:has(.is-team) { border-top: 1px solid var(--border); border-radius: 0; }

dialog.roomy { width: min(52rem, 100vw - 1.5rem); max-width: none; }
dialog.roomy form { max-width: none; }
dialog.roomy textarea { field-sizing: fixed; width: 100%; height: 11rem; font-family: ui-monospace, monospace; white-space: pre; }
.fields { display: grid; grid-template-columns: repeat(auto-fit, minmax(8rem, 1fr)); gap: 0.75rem; align-items: start; }
.fields :is(input, select) { width: 100%; min-width: 0; }
dialog form :is(h2, p) { margin: 0; }
.weekdays { display: grid; grid-template-columns: repeat(4, 1fr); gap: 0.25rem; }

.workbench { display: grid; grid-template-columns: minmax(0, 1fr) 22rem; gap: 1rem; align-items: start; }
.workbench > aside { display: grid; grid-template-columns: minmax(0, 1fr); gap: 1rem; position: sticky; top: 1rem; }
.hint { flex: 1 1 14rem; font-size: 0.85rem; }
.inspector { --gap: 0.75rem; border-top: 3px solid var(--team); }
.inspector .row { --gap: 0.4rem; }
.inspector select { width: 100%; }
#deadline-note { display: block; margin-top: 0.25rem; color: var(--muted-foreground); overflow-wrap: anywhere; }

@media (width < 60rem) {
  .workbench { grid-template-columns: minmax(0, 1fr); }
  .workbench > aside { position: static; }
}

dialog.wide { width: min(68rem, 100vw - 1.5rem); }
dialog .row > h2 { margin: 0; }

.trial { --gap: 0.6rem; border-color: var(--warning-mark); background: var(--warning-soft); }
.trial > p strong { display: block; }
.team-changes { display: grid; gap: 0.4rem; margin: 0; }
.team-changes > div { display: flex; flex-wrap: wrap; justify-content: space-between; gap: 0 0.5rem; padding: 0.4rem 0.6rem; border-radius: 0.5rem; background: var(--card); }
.team-changes dt { width: 100%; color: var(--team); font-weight: 700; }
.team-changes dd { margin: 0; font-size: 0.8rem; }
