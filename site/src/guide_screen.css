.rules, .examples { display: grid; grid-template-columns: repeat(auto-fit, minmax(min(18rem, 100%), 1fr)); gap: 2rem 1.5rem }
.rules { padding: 0; list-style: none; counter-reset: rule }
.rules li { margin: 0; counter-increment: rule }
.rules h3 { margin-bottom: 0.3rem }
.rules h3::before { content: counter(rule) ". "; color: var(--primary-text) }
