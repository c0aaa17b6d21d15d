p { color: var(--muted-foreground); font-size: 0.88rem }

.run { display: grid; align-content: start; gap: 0.7rem; min-width: 0 }
.run h3 { margin: 0 0 -0.5rem; font-size: 0.95rem }

.panels > .side-by-side { grid-template-columns: subgrid; column-gap: 2rem }
.side-by-side, .side-by-side > h2 { grid-column: 1 / -1 }
.side-by-side > .run { padding-top: 0.5rem; border-top: 1px solid var(--border) }

/* These keep their height, so that the page doesn't jump about during a drag. */
.motif-status { min-height: 2.8em }
#motif-status { min-height: 4.2em }

.seam-report { display: flex; align-items: start; gap: 0.75rem }

.slivers { max-height: 10rem; margin: 0; padding-inline-start: 1.1rem; overflow-y: auto; font-size: 0.88rem }
.slivers li::marker { color: var(--sliver) }
