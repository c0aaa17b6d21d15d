svg { flex: none; width: 7.5rem; border-radius: 0.4rem }
path { stroke: var(--seam); stroke-dasharray: 4 4; vector-effect: non-scaling-stroke }
