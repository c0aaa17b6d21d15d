@media screen { .print-heading { display: none } }

h2 { font-size: 1.7rem }
p { margin: 0 }
dl { display: grid; grid-template-columns: auto 1fr; gap: 0.1rem 1rem; margin: 0.5rem 0 0; font-size: 0.88rem }
dt { color: inherit; font-size: inherit; font-weight: 700 }
dd { margin: 0 }
