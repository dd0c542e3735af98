li { flex-wrap: nowrap; column-gap: 0.4rem }
.quantity { align-self: start; flex: none; min-width: 2rem; font-size: 1.05rem; font-variant-numeric: tabular-nums }
.summary { flex: 1 1 0; min-width: 0; overflow-wrap: anywhere }
.summary .row { flex-wrap: wrap; gap: 0.1rem 0.5rem }
.name { font-weight: 600; color: inherit }
.name:not(:hover) { text-decoration: none }
.delivery-hint { margin: 0.25rem 0 0; font-size: 0.875rem; font-weight: 600; color: var(--primary-text) }
