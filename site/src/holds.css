.held { border-top: 4px solid var(--warning) }
