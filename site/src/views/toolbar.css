.toolbar { display: flex; padding: 0.25rem; border-radius: var(--radius); background: var(--slate) }
button { flex: none }
.toolbar button { color: inherit }
.toolbar button[aria-pressed="true"] { background: var(--amber); color: #1b1608 }
kbd { border-color: currentColor; background: none; color: inherit; opacity: 0.6 }

@media (max-width: 46rem) {
  kbd { display: none }
  .toolbar { width: 100% }
  .toolbar button { flex: 1; flex-direction: column; gap: 0.1rem; height: auto; padding: 0.4rem 0; font-size: 0.75rem }
}
