.post {
  display: grid;
  grid-template-columns: minmax(0, 1fr);
  gap: .5rem;
  margin: 0;
  padding: .875rem 1rem .5rem;
  border: 1px solid var(--border);
  border-radius: var(--radius);
  scroll-margin-block: 9rem;
}
.unread { background: var(--card); box-shadow: inset 3px 0 var(--chart-1) }
.selected { border-color: var(--ring); background: var(--selected) }
.linked { outline: 3px solid color-mix(in oklab, var(--warning-mark) 45%, transparent) }

header { display: flex; align-items: center; gap: .625rem }
.byline { display: flex; flex: 1; flex-wrap: wrap; align-items: baseline; gap: 0 .625rem; min-width: 0; overflow-wrap: anywhere }
.post-number { color: var(--muted-foreground); font-variant-numeric: tabular-nums; text-decoration: none }
.post-number:hover { text-decoration: underline }

.post :global(.body) { max-width: none; font-size: 1rem; line-height: 1.55; white-space: pre-wrap; overflow-wrap: anywhere }
.post :global(textarea) { scroll-margin-block: 9rem }
.removed { color: var(--muted-foreground); font-style: italic }

footer { display: flex; flex-wrap: wrap; align-items: center; margin-inline: -.5rem }
footer > :global(button) { color: var(--muted-foreground) }

@media (max-width: 30rem) {
  footer > button:not(.icon) :global(svg) { display: none }
}
