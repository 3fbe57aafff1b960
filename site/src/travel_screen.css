.matrix { max-height: 75vh }

/* The longer the drive, the deeper its color, so that a slip of the keys stands out. */
.minutes {
  display: inline-block;
  min-width: 2.75rem;
  padding: .2rem .5rem;
  border-radius: calc(var(--radius) * .6);
  background: color-mix(in oklab, var(--oil) var(--heat), transparent);
  text-align: center;
}
