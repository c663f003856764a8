.clients {
  display: grid;
  grid-template-columns: repeat(auto-fill, minmax(min(19rem, 100%), 1fr));
  gap: 1rem;
  padding: 0;
  list-style: none;
}

.client {
  position: relative;
  display: grid;
  gap: 0.6rem;
  margin: 0;

  & h2 { font-size: 1.05rem; }
  & hgroup p { margin: 0; font-size: 0.85rem; }
  &:hover { border-color: var(--ring); }
}

.figures { display: flex; align-items: baseline; justify-content: space-between; }

.left {
  margin: 0;
  color: var(--muted-foreground);

  & strong { color: var(--foreground); font-size: 1.6rem; font-weight: 600; letter-spacing: -0.02em; }
}

.pace { color: var(--muted-foreground); }
.due { max-width: none; }
