svg {
  position: relative;
  display: block;
  width: 100%;
  height: 100%;
  overflow: visible;

  & * { vector-effect: non-scaling-stroke; }
}

polygon { fill: var(--layer); }
polyline { fill: none; stroke: var(--foreground); stroke-width: 1.5; stroke-linejoin: round; }

.future { fill: var(--card); opacity: 0.5; }
.projected { stroke-dasharray: 3 3; opacity: 0.6; }
.axis { stroke: var(--input); }
.now { stroke: var(--foreground); opacity: 0.6; }
.expiry { stroke: var(--expired); stroke-width: 5; }

.spark {
  height: 5rem;

  & polyline { stroke-width: 1; }
  & .expiry { stroke-width: 3.5; }
}

figure { display: grid; gap: 1.75rem; margin: 0; }

figcaption {
  display: flex;
  flex-wrap: wrap;
  gap: 0.4rem 1.5rem;
  justify-content: space-between;
  margin: 0;
}

/* Its width doesn't follow its words, so the chart stays still under the pointer. */
.reading {
  flex: 1 1 24rem;
  margin: 0;
  color: var(--foreground);
  font-size: 0.95rem;
  font-weight: 550;

  @media (width < 40rem) { min-height: 2lh; }
}

.legend {
  display: flex;
  flex-wrap: wrap;
  gap: 0.2rem 1rem;
  margin: 0;
  padding: 0;
  color: var(--muted-foreground);
  font-size: 0.82rem;

  & li { display: flex; gap: 0.4rem; align-items: center; margin: 0; }
}

.plot {
  position: relative;
  height: clamp(13rem, 30vw, 18rem);
  margin: 0 0 1.5rem 2.5rem;
  color: var(--muted-foreground);
  font-size: 0.78rem;
  cursor: crosshair;
  touch-action: pan-y;

  & > span { position: absolute; pointer-events: none; }
}

.hours {
  width: 100%;
  border-top: 1px solid var(--border);

  & span { position: absolute; right: calc(100% + 0.5rem); translate: 0 -50%; }
}

.month { top: 100%; padding: 0.3rem 0.4rem 0; border-left: 1px solid var(--input); }
.today { bottom: 100%; translate: -50% 0; color: var(--foreground); font-weight: 600; }

.cursor {
  width: 0.8rem;
  height: 0.8rem;
  border: 2px solid var(--card);
  border-radius: 50%;
  background: var(--foreground);
  translate: -50% -50%;
}
