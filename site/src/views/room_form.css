.row { --gap: 0.35rem }
.papering { justify-content: space-between }

.opening-form { padding-top: 0.4rem; border-top: 1px solid var(--border) }
.opening-form header { display: flex; justify-content: space-between; align-items: center }

h3 { margin: 0; font-size: 0.95rem }
h3, .add-opening span { text-transform: capitalize }
