.discussion { margin-top: 1rem }
.list:empty { display: none }
.note { align-items: start }
.note .about { flex: none; display: grid; gap: 0.25rem; min-width: 5rem }
.note .badge { justify-content: center }
.note .badge:not(.primary) { background: none; box-shadow: inset 0 0 0 1px var(--border) }
/* A pile of combining marks could otherwise be drawn over a badge. */
.note .written { flex: 1; min-width: 0; overflow: hidden }
.note p { margin: 0; white-space: pre-wrap }
form, textarea { width: 100%; max-width: none }
