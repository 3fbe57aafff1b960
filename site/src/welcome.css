.welcome {
  display: grid;
  grid-template-columns: repeat(auto-fit, minmax(min(100%, 22rem), 1fr));
  gap: 2rem 4rem;
  place-content: center;
  align-items: center;
  max-width: 64rem;
  min-height: 100dvh;
  margin-inline: auto;
  padding: 1.5rem;
}

.pitch, ul { display: grid; gap: 1rem }
h1 { display: flex; align-items: center; gap: .75rem; font-size: clamp(1.9rem, 5vw, 2.75rem) }
.tagline { font-size: 1.25rem; color: var(--muted-foreground) }
ul { margin: .5rem 0 0; padding: 0 }
li { display: flex; gap: .75rem }
.pitch :global(svg) { flex: none; width: 1.3em; height: 1.3em; color: var(--primary-text) }
