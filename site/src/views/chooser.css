.number-field { display: flex; flex-direction: row; align-items: center; gap: 0.1rem; margin-inline-end: auto }

/* A phone zooms in on a field whose text is under 16px. */
input { width: 5.4rem; height: 1.8rem; min-height: 0; padding: 0 0.45rem; font-size: max(16px, 0.95rem) }
