.welcome {
  --padding: 1.5rem;
  width: 29rem;
  padding: var(--padding) var(--padding) 0;
  margin-left: clamp(1rem, 5vw - 1rem, 5rem);
  background: rgb(16 22 34 / 0.88);
}

.welcome::backdrop { background: none; backdrop-filter: none }
h1 { font-size: 2.4rem; line-height: 1.1 }
a { color: var(--amber); letter-spacing: 0.12em; text-transform: uppercase }
.aim { font: 1.2rem / 1.35 var(--font-heading) }
ul { display: grid; gap: 0.6rem; padding: 0; list-style: none; color: var(--faint) }
b { color: #fbf7ee }
button { flex: 1; min-height: 2.75rem; font-size: 1rem }

/* These stay in view, so that giving the button the focus never scrolls the first lines away. */
.choices {
  position: sticky;
  bottom: 0;
  margin: -0.5rem calc(-1 * var(--padding)) 0;
  padding: 0.5rem var(--padding) var(--padding);
}

.has-more { background: #101622 }
summary { scroll-margin-bottom: 8rem }

.choices small {
  position: absolute;
  inset: auto 0 100%;
  display: flex;
  align-items: center;
  justify-content: center;
  gap: 0.25rem;
  padding-top: 1rem;
  background: linear-gradient(transparent, #101622 1rem);
  color: var(--amber);
  pointer-events: none;
}

/* This comes into view just as the last line comes out from behind the choices. */
.last-line { position: relative; top: -0.5rem; margin: 0 }

/* A small screen shows more of it before she has to scroll. */
@media (max-height: 42rem) {
  .welcome { --padding: 1rem }
  h1 { font-size: 1.7rem }
  .aim { font-size: 1.05rem }
}
