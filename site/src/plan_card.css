.plan { transition: opacity 150ms }
.stale { opacity: 0.6; transition-delay: 300ms }
ol { margin: 0; padding: 0; list-style: none }
li { display: grid; gap: 0.5rem; margin: 0; padding-block: 0.9rem; border-top: 1px solid var(--border) }
h3 { font-size: 0.85rem; color: var(--muted-foreground) }
button { width: 100%; min-height: 2.75rem }
.hint { margin: 0; text-align: center }
