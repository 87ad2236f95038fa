.visit { padding: .6rem .75rem .75rem; border: 1px solid var(--border); border-radius: var(--radius) }
.visit h3 { font-size: .875rem }
