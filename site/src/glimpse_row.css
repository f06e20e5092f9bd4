.glimpse { display: grid; gap: .25rem; justify-items: start; overflow-wrap: anywhere }
.glimpse p { font-weight: 400 }
.glimpse small { white-space: normal }
