.reading-bar {
  position: sticky;
  top: 3.25rem;
  z-index: 1;
  display: grid;
  gap: .5rem;
  margin-inline: -.25rem;
  padding: .5rem .25rem .75rem;
  background: var(--background);
}
.row { --gap: .375rem; min-height: 1.75rem }
.tally { flex: none; color: var(--muted-foreground); white-space: nowrap }
.tally strong { color: var(--primary-text) }
