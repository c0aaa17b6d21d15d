.toolbar { display: flex; flex-wrap: wrap; align-items: center; gap: 0.5rem 0.8rem; padding: 0.9rem var(--gutter) 0.2rem }
.toolbar .row { --gap: 0.25rem; margin-inline-start: auto }

.logo { width: 2.9rem; border-radius: 0.6rem; background: var(--ground) }

hgroup { flex: 1 1 14rem }
h1 { font-size: clamp(1.15rem, 4vw, 1.5rem); line-height: 1.15 }
hgroup p { margin: 0; color: var(--muted-foreground); font-size: 0.85rem }

@media print { .toolbar { display: none } }
