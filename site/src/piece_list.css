.pieces { display: grid; gap: 0.5rem; margin: 0; padding: 0; list-style: none }
.piece {
  display: flex;
  align-items: center;
  gap: 0.75rem;
  min-width: 0;
  margin: 0;
  padding: 0.7rem 0.8rem;
  border: 1px solid var(--border);
  border-radius: var(--radius);
  background: var(--card);
}
.piece.closed { border-color: var(--primary-text) }
.facts { display: grid; flex: 1; gap: 0.25rem; min-width: 0 }
h3 { display: flex; align-items: baseline; justify-content: space-between; gap: 0.2rem 0.5rem; flex-wrap: wrap }
h3, p { margin: 0 }
.polygons {
  padding: 0.1rem 0.5rem;
  border-radius: 0.4rem;
  font: 0.85rem var(--font-math);
  background: light-dark(oklch(0.92 0.05 var(--hue)), oklch(0.33 0.05 var(--hue)));
}
.sum { font-size: 0.85rem; color: var(--muted-foreground) }
.sum strong { color: var(--foreground) }
.badges { display: flex; flex-wrap: wrap; gap: 0.25rem }
