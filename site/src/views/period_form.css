.period { display: flex; flex-flow: row wrap; align-items: center; gap: 0.5rem 0.75rem; max-width: none; margin-bottom: 0.75rem; padding-block: 0.6rem; border-block: 1px solid var(--border); }
label { display: flex; align-items: center; gap: 0.4rem; }
input { width: auto; }
.alert { flex-basis: 100%; margin: 0; }

@media (width < 40rem) {
  strong { flex-basis: 100%; }
  label { display: grid; flex: 1 1 40%; min-width: 0; gap: 0.2rem; }
  input { width: 100%; min-width: 0; }
}
