.report {
  display: flex;
  align-items: center;
  justify-content: space-between;
  flex-wrap: wrap;
  gap: 0.5rem 1.5rem;
  min-width: min(31rem, 100%);
  padding: 0.6rem 1rem;
  border-radius: var(--radius);
  background: rgb(16 22 34 / 0.9);
}

.report:not(:has(*)) { padding: 0 }
hgroup { display: grid; gap: 0.1rem }
h2 { margin: 0; font-size: clamp(1.1rem, 4vw, 1.4rem); overflow-wrap: anywhere }
p { margin: 0; color: var(--faint) }
.limits { color: inherit; font-size: 1.1rem }
.verdict-above h2 { color: var(--amber) }
.verdict-below h2 { color: var(--ice) }
