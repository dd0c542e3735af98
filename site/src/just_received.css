/* It stays in sight, since the row that was pressed may be far down the list. */
.just-received { position: sticky; top: 4.25rem; z-index: 1; padding: 0.75rem 1rem; border-color: var(--primary-text); background: var(--primary-wash) }
.just-received > p { flex: 1 1 12rem; margin: 0; overflow-wrap: anywhere }
