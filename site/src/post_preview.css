.preview { max-height: min(18rem, 35dvh); margin: 0; padding: 0; overflow-y: auto; border: 1px solid var(--border); border-radius: var(--radius); list-style: none }
li { display: flex; align-items: center; gap: .75rem; margin: 0; padding: .375rem .75rem }
li + li { border-top: 1px solid var(--border) }
li > div { min-width: 0 }
.arriving { background: var(--selected) }
.renumbering { display: grid; flex: none; min-width: 3.75rem }
