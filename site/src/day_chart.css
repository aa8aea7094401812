.chart {
  display: grid;
  grid-template: auto auto / max-content;
  grid-auto-flow: column;
  grid-auto-columns: minmax(4.6rem, 1fr);
  gap: 0;
  max-height: max(24rem, 100dvh - var(--look-bars) - 9rem);
  padding: 0;
  overflow: auto;
  isolation: isolate;
}

.lane { display: grid; grid-row: span 2; grid-template: subgrid / minmax(0, 1fr) }

.heading {
  position: sticky;
  top: 0;
  z-index: 1;
  display: grid;
  align-content: start;
  justify-items: center;
  gap: 0;
  padding: 0.75rem 0.25rem 0.5rem;
  border-bottom: 1px solid var(--border);
  background: var(--card);
  text-align: center;
}
.heading h2 { margin-top: 0.25rem; font-size: 0.9rem; overflow-wrap: anywhere }

.track { position: relative }
.track > * { position: absolute; inset-inline: 0; margin: 0 }

/* A line for each hour, which is 60 pixels. */
.lane:not(.hours) .track {
  container-type: inline-size;
  border-inline-start: 1px solid var(--border);
  background: repeating-linear-gradient(transparent 0 59px, var(--border) 59px 60px);
}

.hours { position: sticky; inset-inline-start: 0; z-index: 2; width: 4.4rem; background: var(--card) }
.hours small { padding-inline-end: 0.5rem; font-size: 0.75rem; text-align: end; white-space: nowrap }

.closed-hours { background: repeating-linear-gradient(135deg, var(--muted) 0 5px, var(--border) 5px 6px) }
.now { border-top: 2px solid var(--destructive) }

/* Its words stay in sight below the heading, however long it lasts, and are only cut between lines. */
.closure { max-width: none; padding-top: 3px; overflow: clip; border: 1px dashed var(--ink); background: var(--tint) }
.closure small {
  position: sticky;
  top: 7rem;
  display: block;
  max-height: round(down, 100%, 1lh);
  padding-inline: 0.25rem;
  overflow: clip;
  color: var(--ink);
  font-size: 0.75rem;
  line-height: 1.2;
  overflow-wrap: anywhere;
}
.closure strong { display: block }

.track > .booking {
  inset-inline: 3px;
  padding: 3px 0.4rem 0;
  overflow: hidden;
  border-block: 1px solid var(--card);
  border-radius: 0.45rem;
  background: var(--tint);
  color: var(--ink);
}
.booking > * { display: block; overflow: hidden; color: inherit; font-size: 0.75rem; line-height: 1.2; text-overflow: ellipsis; white-space: nowrap }

/* A line that doesn't fit whole gets no height. */
.booking > strong { max-height: round(down, 100%, 1lh) }
.booking > small { max-height: round(down, 100% - 1lh, 1lh) }

.track > .mine { background: var(--solid); color: white }

@container (width < 8.5rem) {
  .until { display: none }
}
