.dial {
  position: absolute;
  top: 2.4rem;
  display: grid;
  min-width: 8.6rem;
  padding: 0.5rem 0.9rem 0.6rem;
  overflow: hidden;
  border-radius: var(--radius);
  background: var(--slate);
  font-variant-numeric: tabular-nums lining-nums;
  pointer-events: none;
}

.watch { left: var(--margin) }
.altimeter { right: var(--margin); text-align: right }
strong { font: 1.6rem / 1.2 var(--font-heading); font-variant-numeric: inherit }
small { color: var(--faint) }
.daylight { position: absolute; bottom: 0; height: 3px; background: var(--amber) }
.late small { color: #ff9d85 }
.late .daylight { background: #ff7a5c }
