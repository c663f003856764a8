.pace {
  display: flex;
  flex-wrap: wrap;
  gap: 0.3rem 1rem;
  align-items: center;
  padding-top: 1rem;
  border-top: 1px solid var(--border);

  & label { display: block; flex: 0 0 13rem; font-weight: 400; }
  & input { flex: 1 1 12rem; width: auto; }
  & small { flex: 0 1 21rem; color: var(--muted-foreground); }
}

.amount {
  display: grid;
  flex: none;
  gap: 0.3rem;
  justify-items: end;
  color: var(--muted-foreground);

  & strong { color: var(--foreground); }
}

.gauge {
  width: 7rem;
  height: 0.35rem;
  overflow: hidden;
  border-radius: 1rem;
  background: var(--accent);

  & span { display: block; height: 100%; background: var(--layer); }
}

li > strong { white-space: nowrap; }
li > .swatch { margin-top: 0.3rem; align-self: start; }
