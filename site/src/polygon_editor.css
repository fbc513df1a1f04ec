.presets { --gap: 0.4rem }
.presets [aria-pressed=true] { border-color: var(--primary-text); color: var(--primary-text) }
.lines { display: grid; gap: 0.5rem; max-width: 34rem; outline: none }
.line { display: flex; align-items: center; gap: 0.2rem }
.line input { flex: 1; min-width: 0; font: italic 1.1rem var(--font-math); word-spacing: 0.3em }
