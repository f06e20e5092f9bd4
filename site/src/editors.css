.interruptions { position: fixed; inset: 3.75rem 1rem auto; z-index: 3; display: grid; gap: .5rem; max-width: 38rem; margin-inline: auto }
.alert { position: relative; display: flex; align-items: center; gap: .5rem; max-width: none; margin: 0; box-shadow: 0 .5rem 2rem rgb(0 0 0 / 18%) }
.alert span { flex: 1 }

/* A click anywhere on a notice follows its link. */
.alert a::after { content: ""; position: absolute; inset: 0 }
.alert button { position: relative; flex: none }
