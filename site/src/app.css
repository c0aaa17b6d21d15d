.workbench { margin: 0.75rem var(--gutter) 2rem }
