@import "stet/look";

/* Madder, the red that wool is dyed with. It's kept for what's unread and for each screen's main button. */
@palette { color: #a8402a; gray: warm }

:root { --font-heading: "Iowan Old Style", Charter, "Bitstream Charter", Georgia, serif }

main.column { max-width: 56rem }

.brand { font-family: var(--font-heading); font-size: 1.25rem }
.account { flex-wrap: nowrap }
.account > a { display: flex; align-items: center; gap: .5rem; color: inherit; text-decoration: none }
.account .wide-only { max-width: 12rem; overflow: hidden; text-overflow: ellipsis; white-space: nowrap }

.one-line { flex: 1; min-width: 0; overflow: hidden; text-overflow: ellipsis; white-space: nowrap }
.quote {
  display: flex;
  align-items: center;
  gap: .5rem;
  padding: .375rem .625rem;
  border-radius: var(--radius);
  background: var(--secondary);
  color: var(--muted-foreground);
  font-size: .8125rem;
  text-decoration: none;
}
a.quote:hover { background: var(--accent) }

form.writing { max-width: none; grid-template-columns: minmax(0, 1fr) }
form.writing textarea { min-height: 8rem; font-size: 1rem }
form.writing > footer { margin: 0; padding: 0; border: 0 }

/* These can quote a title, which may be one long word. */
dialog h2, [role=menuitem] { white-space: normal; overflow-wrap: anywhere }

dialog.roomy { width: 38rem }
dialog.roomy form { max-width: none; grid-template-columns: minmax(0, 1fr) }

@media (max-width: 48rem) {
  .toasts { --toasts-inset: auto 1rem 4.5rem auto }
}

.sign-in { width: 100%; max-width: 24rem; margin-inline: auto }
.signed-out { visibility: hidden }
.sign-in-again { width: 26rem; border: 0; background: none; box-shadow: none }
.sign-in-again[open] { display: grid; gap: 1rem }
.sign-in-again > .row { order: -1 }
.sign-in-again::backdrop { background: var(--background) }
fieldset[name=code] { display: contents }
