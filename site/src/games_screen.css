.games { display: grid; grid-template-columns: repeat(auto-fill, minmax(min(20rem, 100%), 1fr)); gap: 1rem }
.game {
  display: grid;
  align-content: start;
  gap: 0.25rem;
  padding: 0.75rem 1rem 1rem;
  border: 1px solid var(--border);
  border-radius: var(--radius);
  background: var(--card);
  color: inherit;
  text-decoration: none;
}
.game:hover, .game.my-turn { border-color: var(--primary-text) }
.game.my-turn { box-shadow: 0 0 0 1px var(--primary-text) }
.heading { display: flex; flex-wrap: wrap; align-items: center; justify-content: space-between; gap: 0.25rem 0.5rem }
.empty { --sketch-width: 7rem }
.empty .row { margin-top: 0.75rem }
