p { font-size: 0.88rem }

.swatches { display: grid; grid-template-columns: repeat(4, minmax(0, 5rem)); gap: 0.6rem }

.swatch { display: grid; justify-content: stretch; gap: 0.3rem; padding: 0; font-size: 0.72rem; text-align: center }
.swatch svg { width: 100%; height: auto; border-radius: 0.5rem; background: var(--ground) }
.swatch[aria-pressed="true"] { background: none; font-weight: 700 }
.swatch[aria-pressed="true"] svg { outline: 2px solid var(--primary-text); outline-offset: 2px }
