.workbench { display: grid; grid-template-columns: minmax(0, 1fr) 16rem; gap: 0.75rem; margin: 0.5rem var(--gutter) 2rem }

@media screen and (width < 74rem) {
  .workbench { grid-template-columns: minmax(0, 1fr) }
}

.alert { margin: 0.5rem var(--gutter) }

@media print { .workbench { display: none } }
