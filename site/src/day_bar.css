.track {
  position: relative;
  height: 1.5rem;
  overflow: hidden;
  border: 1px solid var(--border);
  border-radius: calc(var(--radius) * .7);
  background: var(--card);
}

.track > span { position: absolute; inset-block: 0 }
.past { left: 0; background: var(--border) }
.driving { background: light-dark(#57534e, #a8a29e) }
.loading { background: var(--oil) }
.unloading { background: var(--unloading) }

/* An unloading shows even if it takes no time, or is at either end of the bar. */
.track > .unloading { z-index: 1; border-inline: 2px solid var(--unloading); box-sizing: content-box; margin-left: -2px }

.waiting { background: repeating-linear-gradient(135deg, var(--oil) 0 1.5px, transparent 1.5px 5px) }
.overtime { right: 0; background: color-mix(in oklab, var(--destructive) 55%, transparent) }

.ticks { position: relative; height: 1.4rem; overflow: hidden }

.ticks small {
  position: absolute;
  padding: .15rem .25rem 0;
  border-left: 1px solid var(--border);
  color: var(--muted-foreground);
  white-space: nowrap;
}

.legend { justify-content: end; color: var(--muted-foreground) }
.legend i { display: inline-block; width: .7rem; height: .7rem; margin-inline-end: .3rem; border-radius: 2px }
.captions { justify-content: start; gap: 0 1rem }
