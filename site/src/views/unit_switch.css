div { flex: none; width: fit-content }
button { min-width: 3.5rem; min-height: 2.75rem }
button[aria-pressed="true"] { color: var(--amber) }
