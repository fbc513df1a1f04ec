.scoreboard { display: grid; grid-template-columns: repeat(2, minmax(0, 1fr)); gap: 0.75rem }
.player {
  display: flex;
  align-items: center;
  justify-content: space-between;
  gap: 0.5rem 1rem;
  padding: 0.6rem 1rem;
  border: 1px solid var(--border);
  border-radius: var(--radius);
  background: var(--card);
}
.player.moving, .player.winner { border-color: var(--primary-text); box-shadow: 0 0 0 1px var(--primary-text) }
.player.winner { background: color-mix(in oklab, var(--primary) 8%, var(--card)) }
.who, .aim { display: flex; align-items: center; gap: 0.7rem }
.who div, .aim div { display: grid; line-height: 1.35 }
.who { margin: 0 }
/* A name is given in full here, with any pile of accents. */
.who strong { overflow: clip; overflow-clip-margin: 0.15em }
/* There's always room for the reach, so the replay buttons stay put when it goes at the end. */
.aim { flex: none; min-height: 3.8rem; text-align: end }
small { color: var(--muted-foreground) }
.points { color: inherit; font-size: 0.95rem }
.reach { justify-self: end; font-size: 0.85rem }
.target { font: 600 1.15rem var(--font-math) }

@media (max-width: 48rem) {
  .player { --sketch-width: 2.5rem; flex-direction: column; align-items: start; padding: 0.6rem }
  .aim { flex-direction: row-reverse; gap: 0.3rem; text-align: start }
  .reach { justify-self: start }
  .aim small { font-size: 0.72rem }
  .target { font-size: 0.95rem }
}
