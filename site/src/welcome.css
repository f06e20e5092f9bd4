main {
  display: grid;
  grid-template-columns: repeat(auto-fit, minmax(min(20rem, 100%), 1fr));
  place-content: center;
  align-items: center;
  gap: 2rem 3rem;
  max-width: 56rem;
  min-height: 90dvh;
  margin-inline: auto;
  padding: 1.5rem;
}
.pitch { display: grid; gap: .75rem }
p { margin: 0 }
.emblem { width: 3rem; height: 3rem; color: var(--primary-text) }
.name { font: 700 3rem/1 var(--font-heading) }
.motto { font: 1.375rem/1.3 var(--font-heading); text-wrap: balance }
ul { display: grid; gap: .5rem; margin: .5rem 0 0; padding: 0; color: var(--muted-foreground) }
li { display: flex; align-items: center; gap: .625rem; margin: 0 }
