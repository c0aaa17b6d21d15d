.clip { position: absolute; inset: 0; overflow: hidden; pointer-events: none }

.starting-strip, .motif, .seam, .flag {
  position: absolute;
  cursor: grab;
  pointer-events: auto;
  touch-action: none;
}

.starting-strip { inset-block: 0; border: 2px solid var(--start); background: #ffd25e1c }
.starting-strip:hover { background: #ffd25e38 }

.motif {
  width: 2.3rem;
  height: 2.3rem;
  translate: -50% 50%;
  border: 2px solid var(--start);
  border-radius: 50%;
  box-shadow: 0 0 0 1px #0008, inset 0 0 0 1px #0008;
  cursor: move;
}

/* The scene draws the seam. This is its flag's pole, in a wider box that's easy to take hold of. */
.seam {
  inset-block: -0.5rem 0;
  width: 14px;
  translate: -50%;
  background: linear-gradient(var(--seam) 0 0) top / 3px 0.5rem no-repeat;
}

.seam:hover { background-color: #d6338a40 }

.flag {
  z-index: 1;
  display: flex;
  align-items: center;
  gap: 0.25rem;
  height: 1.5rem;
  padding-inline: 0.5rem;
  translate: -50%;
  border-radius: 1rem;
  box-shadow: 0 1px 3px #0005;
  font-size: 0.78rem;
  font-weight: 700;
}

/* Two runs' flags may overlap. */
.flag:focus { z-index: 2 }

.flag-strip { top: calc(100% - 0.6rem); background: var(--start); color: #2b2522 }
.flag-seam { bottom: calc(100% + 0.3rem); background: var(--seam); color: #fff }
