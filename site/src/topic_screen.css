h1 { overflow-wrap: anywhere }
.posts { display: grid; gap: .5rem; margin-block: .25rem 1.5rem; padding: 0; list-style: none }
.alert { max-width: none; overflow-wrap: anywhere }
