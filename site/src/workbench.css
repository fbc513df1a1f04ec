.workbench { --gap: 0.75rem; display: grid; grid-template-columns: minmax(0, 1fr) 22.5rem; align-items: start; gap: 1.25rem }

/* On a tall board, these stay in view while edges near the top are picked. */
.controls {
  position: sticky;
  bottom: 0.5rem;
  display: flex;
  flex-wrap: wrap;
  align-items: center;
  gap: 0.5rem;
  min-height: 2.6rem;
  padding: 0.5rem;
  border-radius: var(--radius);
  background: color-mix(in oklab, var(--primary) 12%, var(--card));
  box-shadow: 0 2px 10px rgb(0 0 0 / 0.12);
  outline: none;
}
.controls p { flex: 1; max-width: none; text-align: center }
.controls .loss { flex-basis: 100%; font-weight: 600 }
.twist {
  --sketch-width: 3.2rem;
  display: flex;
  flex: 1 1 9rem;
  align-items: center;
  gap: 0.5rem;
  padding: 0.5rem 0.6rem;
  border: 1px solid var(--border);
  border-radius: var(--radius);
  background: var(--card);
}
.twist[aria-pressed=true] { border-color: var(--primary-text); box-shadow: 0 0 0 1px var(--primary-text) }
.twist span { display: grid; line-height: 1.3 }

@media (max-width: 56rem) {
  .workbench { grid-template-columns: minmax(0, 1fr) }
  .controls { bottom: 4rem }
  .controls .primary { flex: 1 }
}
