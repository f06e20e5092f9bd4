.entry-sentence { max-width: none; font-weight: 400; overflow-wrap: anywhere }
.entry-details { white-space: normal }
