.room { max-width: none }
.columns { --column-width: 26rem }
.hours { display: flex; flex-wrap: wrap; align-items: center; gap: 0.25rem 1rem; min-height: 2.25rem }
.hours label { flex: 0 0 8rem }
.times { display: flex; flex: 1 1 16rem; align-items: center; gap: 0.5rem; color: var(--muted-foreground) }
.times input { flex: 1; min-width: 0; color: var(--foreground) }
