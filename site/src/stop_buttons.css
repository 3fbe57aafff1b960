.buttons { margin-top: .6rem; --gap: .5rem }
.caption { display: none }

/* On a phone the next stop's buttons stay just above the bottom bar, however much comes before them.
   --look-bars is the height of both bars, and the top one is 3.25rem of it. */
@media screen and (max-width: 51.99rem) {
  .next {
    position: fixed;
    inset: auto 0 calc(var(--look-bars) - 3.25rem);
    z-index: 2;
    padding: .5rem 1rem .6rem;
    border-top: 1px solid var(--border);
    background: var(--card);
  }

  .next > .caption { display: block; width: 100%; overflow: hidden; text-overflow: ellipsis; white-space: nowrap }

  /* This lets the end of the page scroll clear of them. */
  :global(main):has(.next) { padding-bottom: 11rem }
}
