.stops { margin: 0; padding: 0; list-style: none }
.stops > li { position: relative; display: flex; gap: .85rem; margin: 0; padding-bottom: 1.4rem }

/* This is the road from each marker down to the next. */
.stops > li:not(:last-child)::before {
  content: "";
  position: absolute;
  inset-block: 2.2rem .2rem;
  inset-inline-start: calc(1rem - 1px);
  border-inline-start: 2px solid var(--border);
}

.marker {
  display: grid;
  flex: none;
  place-items: center;
  width: 2rem;
  height: 2rem;
  border-radius: 50%;
  background: var(--oil);
  color: #1c1917;
  font-weight: 700;
}

.marker.unloading { background: var(--unloading); color: #fff }
.marker.depot { background: var(--foreground); color: var(--background) }
h3, time, .done > .muted { padding-top: .25rem }
time { font-weight: 650; font-variant-numeric: tabular-nums }
.done .marker { background: var(--muted); color: var(--muted-foreground) }
.done h3 { color: var(--muted-foreground) }

.directions { margin-top: .5rem; padding: .5rem .7rem; border-radius: var(--radius); background: var(--muted) }
.directions p { display: flex; gap: .5rem; white-space: pre-wrap }
.directions :global(svg) { flex: none; margin-top: .2em; color: var(--muted-foreground) }
