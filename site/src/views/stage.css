.scroller { overflow-x: auto; padding: 2.1rem 2.4rem 0.25rem }

/* The room fills the width, unless that would make it too low to read or too tall for the screen. */
.stage {
  width: clamp(var(--aspect) * 11rem, 100%, var(--aspect) * 20rem);
  margin-inline: auto;
}

.walls { position: relative; outline: 1px solid #0003; user-select: none }
.walls.dragging { cursor: grabbing }
.walls > svg { display: block; width: 100% }

.strip-number {
  position: absolute;
  translate: -50% 0.25rem;
  min-width: 1.15rem;
  padding-inline: 0.15rem;
  border-radius: 1rem;
  background: #fffdf6e6;
  color: #2b2522;
  font-size: 0.68rem;
  font-weight: 700;
  line-height: 1.15rem;
  text-align: center;
  pointer-events: none;
}

.strip-number.first { background: var(--start) }
.strip-number.lowered { margin-top: 1.25rem }

.wall-labels { display: flex; border-top: 0.7rem solid #e9e0cc }

.wall-label {
  container-type: inline-size;
  display: block;
  flex: none;
  min-width: 0;
  padding: 0.4rem 0;
  border-radius: 0;
  box-shadow: 1px 0 var(--border), -1px 0 var(--border);
  line-height: 1.25;
  text-align: center;
}

.wall-label:hover, .wall-label[aria-pressed="true"] { background: var(--accent) }
.wall-label > * { display: block; overflow: hidden; text-overflow: ellipsis; white-space: nowrap }
.wall-label b { font-size: 0.8rem; font-weight: 600 }
.wall-label small { color: var(--muted-foreground); font-size: 0.75rem }

@container (width < 3.5rem) {
  .wall-label b { visibility: hidden }
  .wall-label span { display: none }
}

@media print {
  .scroller { overflow: visible; padding-inline: 2.2rem }
  .stage { width: min(100%, var(--aspect) * 20rem) }
}
