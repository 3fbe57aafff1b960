.offer { display: grid; grid-template-columns: auto 1fr auto; gap: .15rem 1rem; align-items: start; padding: .9rem }
.offer.best { border-color: var(--oil) }

.rate {
  display: grid;
  grid-row: span 2;
  place-content: center;
  width: 4.5rem;
  height: 4.5rem;
  border-radius: var(--radius);
  background: color-mix(in oklab, var(--oil) 16%, transparent);
  text-align: center;
  line-height: 1.2;
}

.best .rate { background: var(--oil); color: #1c1917 }
.rate b { font-size: 1.45rem; font-variant-numeric: tabular-nums }
.rate small { color: inherit }
.deal { color: var(--primary-text); font-weight: 600 }
.terms { grid-column: 2 / -1; overflow-wrap: anywhere }
.terms .badge { margin-top: .3rem }
.terms p { margin: 0 }
.unloads { color: var(--foreground); font-weight: 600 }
.unloads :global(svg) { margin-inline-end: .35rem }
