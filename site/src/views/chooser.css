.number-field { display: flex; flex: none; flex-direction: row; align-items: center; gap: 0.1rem }

button { align-self: center }

/* A phone zooms in on a field whose text is under 16px. */
input { width: 5.4rem; height: 1.8rem; min-height: 0; padding: 0 0.45rem; font-size: max(16px, 0.95rem) }

:global(.sheet-list [role="menu"]) { max-height: min(21rem, var(--available-height)) }
.sheet-number { min-width: 5.4rem }
.sheet-number::before { content: "No. " }
.progress { color: var(--dusk) }
.is-bound { color: var(--gold) }
