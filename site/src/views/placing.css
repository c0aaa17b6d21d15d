p { color: var(--muted-foreground); font-size: 0.88rem }

/* This keeps its height, so that the page doesn't jump about during a drag. */
#motif-status { min-height: 4.2em }

.choices { display: grid; grid-auto-rows: max-content; gap: 0.25rem; max-height: 9.6rem; overflow-y: auto; padding: 2px; margin: -2px }

.choice {
  display: flex;
  justify-content: space-between;
  align-items: baseline;
  gap: 0.75rem;
  padding: 0.3rem 0.6rem;
  border: 1px solid var(--border);
  border-radius: 0.4rem;
  font-size: 0.85rem;
  text-align: start;
}

.choice:hover { background: var(--muted) }
.choice[aria-pressed="true"] { border-color: var(--primary-text); background: var(--accent); font-weight: 600 }
.choice small { color: var(--muted-foreground); white-space: nowrap }

.seam-report { display: flex; align-items: start; gap: 0.75rem }
.seam-report svg { flex: none; width: 7.5rem; border-radius: 0.4rem }
.seam-report path { stroke: var(--seam); stroke-dasharray: 4 4; vector-effect: non-scaling-stroke }

.slivers { max-height: 10rem; margin: 0; padding-inline-start: 1.1rem; overflow-y: auto; font-size: 0.88rem }
.slivers li::marker { color: var(--sliver) }
