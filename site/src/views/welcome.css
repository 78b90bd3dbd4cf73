.welcome {
  width: 29rem;
  margin-left: clamp(1rem, 5vw - 1rem, 5rem);
  background: rgb(16 22 34 / 0.88);
}

.welcome::backdrop { background: none; backdrop-filter: none }
h1 { font-size: 2.4rem; line-height: 1.1 }
a { color: var(--amber); letter-spacing: 0.12em; text-transform: uppercase }
.aim { font: 1.2rem / 1.35 var(--font-heading) }
ul { display: grid; gap: 0.6rem; padding: 0; list-style: none; color: var(--faint) }
b { color: #fbf7ee }
button { flex: 1; min-height: 2.75rem; font-size: 1rem }

/* On a small screen it all still shows without scrolling. */
@media (max-height: 42rem) {
  .welcome { padding: 1rem }
  h1 { font-size: 1.7rem }
  .aim { font-size: 1.05rem }
}
