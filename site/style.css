@import "stet/look";

@palette { color: #24564a; gray: warm }

:root {
  --font-heading: "Iowan Old Style", "Palatino Linotype", Palatino, Georgia, "Liberation Serif", serif;
  --gutter: clamp(1rem, 4vw, 2.4rem);
  --page: light-dark(#f8f4ec, #171614);
  --sheet: light-dark(#fffefb, #211f1c);

  /* These three mark the starting strip, the finishing seam and a sliver, wherever they appear. */
  --start: #ffd25e;
  --seam: #d6338a;
  --sliver: #ff5a2b;
}

html, body { background: var(--page) }

main { padding: 0; max-width: none }

.colorway-forest { --ground: #1f4a40; --leaf: #6fa184; --bloom: #e88f70; --gilt: #f0d595; --join: #fff8 }
.colorway-midnight { --ground: #1d2a48; --leaf: #5f83ad; --bloom: #e9cd8b; --gilt: #f5ead0; --join: #fff8 }
.colorway-clay { --ground: #e9c6ae; --leaf: #8a9468; --bloom: #b04e36; --gilt: #fff6e2; --join: #0007 }
.colorway-china { --ground: #eef0ea; --leaf: #8fb0cf; --bloom: #27508f; --gilt: #c9a14d; --join: #0007 }

.papered { fill: url(#wallpaper) }
