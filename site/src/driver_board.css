.panels { display: grid; gap: 3rem; align-items: start; padding: 0 }

@media (min-width: 52rem) {
  .panels { grid-template-columns: 1fr 1fr }
  .switch { display: none }
}

/* A phone has room for one panel, and the tabs take the place of the headings. */
@media not (min-width: 52rem) {
  .panel:not(.chosen), .panel > hgroup { display: none }
}

.news { display: flex; align-items: center; gap: 1rem }
