.summary { display: grid; align-content: start; gap: 0.7rem }

.to-buy { margin: 0; font-family: var(--font-heading); font-size: 1.25rem }
.to-buy strong { color: var(--primary-text); font-size: 3.2rem; line-height: 1 }

dl { display: grid; gap: 0.15rem; margin: 0; font-size: 0.88rem }
dl div { display: flex; justify-content: space-between }
dt { color: var(--muted-foreground); font-weight: 400 }
dd { margin: 0; font-weight: 600; font-variant-numeric: tabular-nums }
