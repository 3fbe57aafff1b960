.board { display: grid; gap: 2rem; align-items: start }
@media (min-width: 56rem) { .board { grid-template-columns: 23rem 1fr } }

.drum { display: flex; flex-wrap: wrap; align-items: center; gap: 1rem }
.drum .alert { flex-basis: 100% }
.drum .status { margin-top: .25rem; white-space: normal }

.drum-icon {
  display: grid;
  place-items: center;
  width: 3rem;
  height: 3rem;
  border-radius: 50%;
  background: color-mix(in oklab, var(--oil) 22%, transparent);
  color: var(--primary-text);
  font-size: 1.3rem;
}
