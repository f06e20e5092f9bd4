.moved-post { display: grid; gap: .25rem; justify-items: start; overflow-wrap: anywhere }
.moved-post p { font-weight: 400 }
.moved-post small { white-space: normal }
