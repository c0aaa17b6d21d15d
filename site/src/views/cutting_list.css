label { justify-self: start }

@media print { label { display: none } }

.rolls { display: grid; grid-template-columns: repeat(auto-fill, minmax(min(22rem, 100%), 1fr)); gap: 0.75rem }

.roll { padding: 0.75rem 1rem; break-inside: avoid }
header { display: flex; justify-content: space-between; align-items: baseline; gap: 0.5rem }
h3 { margin: 0; font-family: var(--font-heading); font-size: 1.05rem }
small { color: var(--muted-foreground); font-size: 0.8rem }

/* Whatever isn't cut into strips shows as hatching. */
svg {
  display: block;
  width: 100%;
  margin-block: 0.5rem;
  background: repeating-linear-gradient(135deg, #8884 0 2px, #8881 2px 5px);
}

rect { stroke: var(--sheet); stroke-width: 2; vector-effect: non-scaling-stroke }

ol { margin: 0; padding-inline-start: 1.8rem; font-size: 0.88rem; font-variant-numeric: tabular-nums }
li { margin: 0; padding-block: 0.1rem }
li::marker { color: var(--muted-foreground); font-size: 0.8rem }
li small { display: inline-block }
li b { display: inline-block; min-width: 4em }
.length { display: inline-block; min-width: 3.8em }
