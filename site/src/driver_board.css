.panels { display: grid; gap: 3rem; align-items: start; padding: 0 }

@media (min-width: 52rem) {
  .panels { grid-template-columns: 1fr 1fr }
  .switch { display: none }
}

/* A phone has room for one panel, and the tabs take the place of the headings. A panel
   stays while its dialog is open, or turning the phone would hide that and leave the page locked. */
@media not (min-width: 52rem) {
  .panel:not(.chosen, :has(:global(dialog[open]))), .panel > hgroup { display: none }
}

.news { display: flex; align-items: center; gap: 1rem }
