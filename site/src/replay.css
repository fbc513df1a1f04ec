.replay { outline: none }
.bar { display: flex; align-items: center; gap: 0.25rem }
.bar input { flex: 1; min-width: 0; max-width: none }
.story { max-width: none; min-height: 2lh; margin: 0.25rem 0 0; text-align: center }

.moves { display: grid; grid-template-columns: repeat(auto-fill, minmax(min(20rem, 100%), 1fr)); gap: 0 0.5rem; margin: 0; padding: 0; list-style: none }
.moves li { margin: 0 }
.move { display: flex; align-items: center; gap: 0.7rem; width: 100%; padding: 0.35rem 0.6rem; border-radius: var(--radius) }
.move:hover, .move[aria-current] { background: var(--muted) }
/* A point's badge goes under the words if there's no room beside them. */
.outcome { display: flex; flex: 1; flex-wrap: wrap; align-items: center; justify-content: space-between; gap: 0.2rem 0.7rem }
.words { display: grid; line-height: 1.3 }
.words small { color: var(--muted-foreground) }
.marks { display: flex; flex-wrap: wrap; align-items: center; gap: 0.2rem 0.4rem; padding-inline: 2.9rem 0.6rem }
.marks:has(*) { padding-block: 0.15rem 0.4rem }
.better { font-size: 0.85rem }
.seam {
  display: grid;
  flex: none;
  place-items: center;
  width: 1.6rem;
  height: 1.6rem;
  border-radius: 0.45rem;
  background: light-dark(oklch(0.5 0.17 var(--hue)), oklch(0.78 0.14 var(--hue)));
  color: var(--card);
  font-size: 0.8rem;
  font-weight: 600;
}
