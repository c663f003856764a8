dialog.import {
  width: min(40rem, 100%);

  &[open] { display: flex; flex-direction: column; gap: 1rem; }
  &.previewing { width: min(64rem, 100%); }
  & h2 { margin: 0; outline: none; }
  & .drop-zone { padding: 1rem; }
  & textarea { max-height: 9rem; max-width: 100%; }
  & > footer { display: flex; flex-wrap: wrap; gap: 0.5rem; justify-content: end; margin: 0; }
  & > footer .alert { flex: 1 0 100%; max-width: none; margin: 0; }
}

/* All of it scrolls as one, so that no client is hidden and the buttons stay in view. */
.scroller {
  display: grid;
  grid-template-columns: minmax(0, 1fr);
  grid-auto-rows: max-content;
  gap: 1rem;
  margin: 0 -0.75rem;
  padding: 0.25rem 0.75rem;
  overflow-y: auto;

  & > * { margin-block: 0; }
}

.guide {
  display: grid;
  grid-template-columns: fit-content(40%) 1fr;
  gap: 0.25rem 1rem;

  & dt { color: inherit; font-size: inherit; font-weight: 600; }
  & dd { margin: 0; }
}
