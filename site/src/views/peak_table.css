p { min-height: 3lh; color: var(--faint) }
small { display: inline-block; min-width: 2rem; color: var(--faint) }
button { display: flex; align-items: center; gap: 0.25rem; text-align: left; white-space: normal; overflow-wrap: anywhere }
button[aria-pressed="true"] { color: var(--amber) }
span { display: flex; color: #ff7a6e }
