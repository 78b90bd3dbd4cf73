aside {
  position: absolute;
  inset: 0 0 0 auto;
  width: var(--ending-width);
  padding: 1.5rem;
  overflow-y: auto;
}

aside > :global(*) { flex: none }
h1 { font-size: 2rem; outline: none }
h1.won { color: var(--amber) }
hgroup p { color: var(--faint); font-size: 1rem }
dl { display: flex; justify-content: space-between; gap: 0.75rem; margin: 0 }
dl div { display: block }
dt { color: var(--faint); font-size: 0.75rem }
dd { margin: 0; font: 1.3rem var(--font-heading); white-space: nowrap }

@media (orientation: portrait) {
  aside { inset: 45% 0 0; width: auto; padding: 1rem }
}
