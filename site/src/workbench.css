.workbench { --gap: 0.75rem; display: grid; grid-template-columns: minmax(0, 1fr) 22.5rem; align-items: start; gap: 1.25rem }
.controls { display: flex; flex-wrap: wrap; align-items: center; gap: 0.5rem; min-height: 3.75rem; outline: none }
.controls p { flex: 1; text-align: center; color: var(--muted-foreground) }
.twist {
  --sketch-width: 3.2rem;
  display: flex;
  flex: 1 1 10rem;
  align-items: center;
  gap: 0.5rem;
  padding: 0.5rem 0.6rem;
  border: 1px solid var(--border);
  border-radius: var(--radius);
  background: var(--card);
}
.twist[aria-pressed=true] { border-color: var(--primary-text); box-shadow: 0 0 0 1px var(--primary-text) }
.twist span { display: grid; line-height: 1.3 }

@media (max-width: 56rem) {
  .workbench { grid-template-columns: minmax(0, 1fr) }
  .controls .primary { flex: 1 }
}

/* On a tall board, the buttons stay in view while edges near the top are picked. */
@media (min-width: 56rem) {
  .controls:has(button) { position: sticky; bottom: 0.5rem; border-radius: var(--radius); background: var(--background) }
}
