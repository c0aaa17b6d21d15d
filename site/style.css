@import "stet/look";

@palette { color: #24564a; gray: warm }

:root {
  --font-heading: "Iowan Old Style", "Palatino Linotype", Palatino, Georgia, "Liberation Serif", serif;
  --gutter: clamp(1rem, 4vw, 2.4rem);
  --page: light-dark(#f8f4ec, #171614);
  --sheet: light-dark(#fffefb, #211f1c);

  /* These three mark the starting strip, the finishing seam and a sliver, wherever they appear. */
  --start: #ffd25e;
  --seam: #d6338a;
  --sliver: #ff5a2b;
}

html, body { background: var(--page) }

main { padding: 0; max-width: none }

.colorway-forest { --ground: #1f4a40; --leaf: #6fa184; --bloom: #e88f70; --gilt: #f0d595; --join: #fff8 }
.colorway-midnight { --ground: #1d2a48; --leaf: #5f83ad; --bloom: #e9cd8b; --gilt: #f5ead0; --join: #fff8 }
.colorway-clay { --ground: #e9c6ae; --leaf: #8a9468; --bloom: #b04e36; --gilt: #fff6e2; --join: #0007 }
.colorway-china { --ground: #eef0ea; --leaf: #8fb0cf; --bloom: #27508f; --gilt: #c9a14d; --join: #0007 }

.papered { fill: url(#wallpaper) }

h2 { margin: 0; font-family: var(--font-heading); font-size: 1.2rem }
dialog.confirm h2 { margin-bottom: 1rem }

.sheet { border: 1px solid var(--border); border-radius: 0.8rem; background: var(--sheet); padding: 1rem 1.25rem 1.25rem }

.panels { display: grid; grid-template-columns: repeat(auto-fit, minmax(min(15rem, 100%), 1fr)); gap: 1.5rem 2rem }
.panels > section { display: grid; align-content: start; gap: 0.7rem; min-width: 0 }

.fields { display: grid; grid-template-columns: repeat(auto-fill, minmax(7.2rem, 1fr)); align-items: start; gap: 0.7rem }
.fields input { min-width: 0; width: 100% }

.keyed::before { content: ""; display: inline-block; width: 0.65em; height: 0.65em; margin-inline-end: 0.4em; border-radius: 50%; background: var(--key) }
.key-start { --key: var(--start) }
.key-seam { --key: var(--seam) }
.key-sliver { --key: var(--sliver) }

.worksheet { display: grid; grid-template-columns: minmax(0, 1fr); gap: 0.6rem; margin: 0 var(--gutter) 2.5rem }
.worksheet > h2 { font-size: 1.5rem }
.worksheet > p { max-width: 62rem; margin: 0; color: var(--muted-foreground); font-size: 0.88rem }

.hanging .sheet { --row-background: var(--sheet); padding-block: 0.4rem }
.hanging table { font-size: 0.88rem }
.hanging td { height: auto; padding-block: 0.35rem }
.hanging td:first-child { font-weight: 700 }

/* Here the rows are cards, whose labels go above their cells, or beside them if there's a sliver. */
@media screen and (width <= 48rem) {
  .hanging td.wrap { flex-basis: 100%; padding-inline-start: 0 }
  .hanging td.wrap::before { float: none; margin-inline: 0 }
}

.choices { display: grid; grid-auto-rows: max-content; gap: 0.25rem; max-height: 9.6rem; overflow-y: auto; padding: 2px; margin: -2px }

.choice {
  display: flex;
  justify-content: space-between;
  align-items: baseline;
  gap: 0.75rem;
  padding: 0.3rem 0.6rem;
  border: 1px solid var(--border);
  border-radius: 0.4rem;
  font-size: 0.85rem;
  text-align: start;
}

.choice:hover { background: var(--muted) }
.choice[aria-pressed="true"] { border-color: var(--primary-text); background: var(--accent); font-weight: 600 }
.choice small { color: var(--muted-foreground); white-space: nowrap }
.choices.tall { max-height: 18.6rem }

[role="tablist"] { margin-block: -0.5rem 0.9rem }

/* A refusal's message stays, so a field that gets the focus is scrolled clear of it. */
:root:has(.toast[data-kind="warning"]) { scroll-padding-bottom: 9rem }
.toast { overflow-wrap: anywhere }

@page { size: landscape; margin: 12mm }

@media print {
  :root { --gutter: 0; --page: #fff; --sheet: #fff; font-size: 13px; print-color-adjust: exact }
  .worksheet { display: block; margin-block: 1rem 0 }
  .worksheet > h2, .worksheet > p { margin-bottom: 0.5rem; break-after: avoid }
  .hanging { break-before: page }
  .hanging .sheet { margin: 0; border: 0; padding: 0 }
  .hanging tr { break-inside: avoid }

  /* Each strip gets a box, to tick when it's up. */
  .hanging td:first-child::before { content: "☐"; float: left; margin-inline-end: 0.5em; font-weight: 400 }
}
