.way { display: flex; align-items: center; justify-content: space-between; gap: 0.5rem; margin-top: 0.2rem }
.way p { margin: 0; color: var(--faint) }
.way span { white-space: nowrap }
.way strong { display: block; color: #ff9d85 }
.way button { flex: none; min-height: 2.75rem; scroll-margin-block: 3rem }
