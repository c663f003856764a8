.clients {
  display: grid;
  grid-template-columns: repeat(auto-fill, minmax(min(21rem, 100%), 1fr));
  gap: 1rem;
  padding: 0;
  list-style: none;
}

.client {
  position: relative;
  display: grid;
  gap: 0.6rem;
  align-content: start;
  margin: 0;

  & h2 { font-size: 1.05rem; overflow-wrap: anywhere; }
  & hgroup p { margin: 0; font-size: 0.85rem; }
  &:hover { border-color: var(--ring); }
}

.figures { display: flex; flex-wrap: wrap; gap: 0.3rem 0.5rem; align-items: baseline; justify-content: space-between; }

.left {
  margin: 0;
  color: var(--muted-foreground);

  & strong { color: var(--foreground); font-size: 1.6rem; font-weight: 600; letter-spacing: -0.02em; }
}

.pace, .lasts { color: var(--muted-foreground); }
.due { max-width: none; margin-block: 1.5rem 1rem; }
.lasts { align-self: center; }
.empty .row { margin-top: 1rem; }
