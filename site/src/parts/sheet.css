.sheet {
  display: grid;
  grid-template-columns: minmax(0, 1fr);
  gap: 1.75rem;
  padding: clamp(1rem, 4vw, 3rem);

  & > * { margin: 0; }
  & > header { display: flex; flex-wrap: wrap; gap: 1rem; align-items: start; justify-content: space-between; }
  & > footer { display: block; color: var(--muted-foreground); font-size: 0.85rem; }
  & h2 { font-size: 1.7rem; overflow-wrap: anywhere; }
  & section { display: grid; grid-template-columns: minmax(0, 1fr); gap: 0.5rem; }
  & section p { margin: 0; }

  @media print { padding: 0; border: 0; background: none; box-shadow: none; }
}

.stamp {
  margin: 0;
  padding: 0.25rem 0.7rem;
  border: 2px solid;
  border-radius: 6px;
  color: var(--success);
  font-size: 0.78rem;
  font-weight: 700;
  letter-spacing: 0.06em;
  text-transform: uppercase;
  rotate: -2deg;

  &.draft { border-style: dashed; color: var(--warning); }
}

table { display: table; width: 100%; }
tr { break-inside: avoid; }

.summary {
  & :is(td, thead th) { text-align: end; white-space: nowrap; }
  & tbody th { color: inherit; font-size: inherit; font-weight: 400; white-space: normal; }
  & .held :is(th, td:last-child) { font-weight: 650; }
  & .fix { color: var(--warning); }
}

.tally {
  max-width: none;
  padding: 0.6rem 1rem;
  border-radius: var(--radius);
  background: var(--selected);
  font-size: 0.9rem;
  text-align: center;

  & span { white-space: nowrap; }
}

.day { width: 5rem; white-space: nowrap; }
.time { width: 5.5rem; text-align: end; white-space: nowrap; }
.source { width: 33%; color: var(--muted-foreground); font-size: 0.85rem; }

.carried ul { display: grid; gap: 0.3rem; margin: 0; padding: 0; }
.carried li { display: flex; gap: 0.5rem; align-items: baseline; margin: 0; overflow-wrap: anywhere; }

/* On a phone, each piece of work is a few lines in place of a row. */
@media screen and (width < 40rem) {
  .summary { font-size: 0.82rem; }
  .summary :is(th, td) { padding-inline: 0.2rem; }
  .lines thead, .lines .worked { display: none; }
  .lines tr { display: grid; grid-template-columns: 3.4rem 1fr auto; padding: 0.5rem 0; border-top: 1px solid var(--border); }
  .lines td { width: auto; height: auto; padding: 0; border: 0; }
  .lines .source { grid-column: 2 / -1; }
}
