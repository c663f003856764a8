.preview {
  display: grid;
  gap: 0.6rem;
  align-content: center;
  min-height: 6.6rem;
  padding: 0.8rem 1rem;
  border-radius: var(--radius);
  background: var(--secondary);

  & p { margin: 0; }
}

.steps {
  display: flex;
  flex-wrap: wrap;
  gap: 0.4rem 0;
  margin: 0;

  & div { display: block; position: relative; }
  & div + div { padding-left: 2.6rem; }
  & div + div::before { content: "→" / ""; position: absolute; left: 0.85rem; bottom: 0.2rem; color: var(--muted-foreground); }
  & dt { color: var(--muted-foreground); font-size: 0.8rem; }
  & dd { margin: 0; font-size: 1.2rem; font-weight: 600; }
}

.another { order: -1; align-self: center; margin-right: auto; }
