.frame { container-type: inline-size }
.steps { display: grid; grid-template-columns: 1fr 5.5rem 1fr; align-items: center; gap: 0.25rem 1rem }
.step { display: flex; align-items: center; gap: 0.75rem }
.step strong { display: block }
.step span { white-space: nowrap; font-variant-numeric: tabular-nums }
.wait { display: grid; justify-items: center; color: var(--muted-foreground) }

@container (width < 32rem) {
  .steps { grid-template-columns: 1fr }
  .wait { display: flex; align-items: center; gap: 1.5rem; padding-inline-start: 3.25rem }
  .wait :global(svg) { width: 1rem; margin-inline-start: -2.5rem; rotate: 90deg }
}
