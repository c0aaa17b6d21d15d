svg { width: 100%; max-height: 12.5rem; overflow: visible }
polyline, path { vector-effect: non-scaling-stroke }

polyline { fill: light-dark(#f1e9d9, #2e2a24); stroke: var(--muted-foreground); stroke-width: 1 }

path { stroke-width: 6 }
.papered-wall { stroke: var(--primary-text); stroke-width: 4; stroke-linecap: square }
.mark-door { stroke: #d3bf95 }
.mark-window { stroke: #93c6dc }
.mark-fireplace { stroke: #a8583a }

.halo { stroke: var(--sheet); stroke-width: 18; stroke-linecap: round }
.dot { stroke: var(--key); stroke-width: 14; stroke-linecap: round }

.gap { margin: 0; color: var(--muted-foreground); font-size: 0.8rem }
