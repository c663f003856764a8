.draws {
  display: grid;
  gap: 0.1rem;
  margin: 0;
  padding: 0;

  & li { display: flex; gap: 0.4rem; align-items: baseline; margin: 0; overflow-wrap: anywhere; }
}
