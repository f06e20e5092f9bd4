.selection-bar {
  position: sticky;
  bottom: 1rem;
  z-index: 2;
  display: grid;
  grid-template-columns: minmax(6rem, 1fr) auto auto;
  align-items: center;
  gap: .5rem;
  padding: .625rem .625rem .625rem 1rem;
  border: 1px solid var(--input);
  border-radius: calc(var(--radius) * 1.5);
  background: var(--popover);
  box-shadow: 0 .5rem 2rem rgb(0 0 0 / 18%);
}
.summary { display: flex; align-items: center; gap: .75rem; min-width: 0 }
.summary p { flex: initial; margin: 0 }
.summary button { flex: none }
.row { --gap: .375rem }

/* On a phone the bar takes two rows, and sits above the navigation. */
@media (max-width: 48rem) {
  .selection-bar { bottom: 4.5rem; grid-template-columns: minmax(0, 1fr) auto }
  .clear { grid-area: 1 / 2 }
  .row { grid-column: 1 / -1 }
  .row button { flex: auto; padding-inline: .375rem }
  .row :global(svg) { display: none }
}
