.setup { display: grid; grid-template-columns: repeat(2, minmax(0, 1fr)); align-items: start; gap: 1.25rem; max-width: none }
.hints, .setup > footer, .setup > footer ~ :global(*) { grid-column: 1 / -1 }
.setup > footer { align-items: center; justify-content: start }
.forecast { margin: 0 0.75rem }
.preview :global(.board figure) { --polygon-width: min(11rem, 50%) }
.card :global(input) { width: 100%; max-width: none }
small { color: var(--muted-foreground) }
.targets { display: grid; grid-template-columns: repeat(3, minmax(0, 1fr)); gap: 0.5rem; width: 100% }
.target {
  display: grid;
  place-content: center;
  justify-items: center;
  gap: 0.2rem;
  padding: 0.5rem;
  border: 1px solid var(--border);
  border-radius: var(--radius);
  text-align: center;
}
.target[aria-pressed=true] { border-color: var(--primary-text); box-shadow: 0 0 0 1px var(--primary-text) }

@media (max-width: 48rem) {
  .setup { grid-template-columns: minmax(0, 1fr) }
  footer small { flex-basis: 100% }
}
