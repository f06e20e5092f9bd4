.hit { display: grid; gap: .25rem; justify-items: start; overflow-wrap: anywhere }
.hit p { font-weight: 400 }
.hit small { white-space: normal }
