.summary { display: grid; align-content: start; gap: 0.7rem }

.to-buy { margin: 0; font-family: var(--font-heading); font-size: 1.25rem }
.to-buy strong { color: var(--primary-text); font-size: 3.2rem; line-height: 1 }
.caveat { margin: 0.2rem 0 0; color: var(--muted-foreground); font-size: 0.88rem }

dl { display: grid; gap: 0.15rem; margin: 0; font-size: 0.88rem }
dl div { display: flex; justify-content: space-between }
dt { color: var(--muted-foreground); font-weight: 400 }
dd { margin: 0; font-weight: 600; font-variant-numeric: tabular-nums }

/* On a narrow screen this goes right below the picture, with the floor plan beside the figures. */
@media screen and (width < 74rem) {
  .summary { order: -1; grid-template-columns: minmax(0, 1fr) 7rem; gap: 0.3rem 1.25rem; padding-block: 0.75rem }
  .summary > :global(svg) { grid-area: 1 / 2 / 3 / 3; align-self: center; max-height: 7.5rem }
  .to-buy strong { font-size: 2.4rem }
}

@media screen and (44rem <= width < 74rem) {
  .summary { grid-template-columns: minmax(0, 1fr) 16rem 5rem; align-items: center; column-gap: 2rem }
  .summary > :global(svg) { grid-area: 1 / 3; max-height: 4.5rem }
}
