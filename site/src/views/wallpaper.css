/* A pattern inside `display: none` isn't painted, so this has no size instead. */
.wallpaper-source { position: absolute; width: 0; height: 0 }

.ground { fill: var(--ground) }
.leaf { fill: var(--leaf) }
.bloom { fill: var(--bloom) }
.gilt { fill: var(--gilt) }
.vine { fill: none; stroke: var(--leaf); opacity: 0.6 }
