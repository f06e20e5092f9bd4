.entry-details { white-space: normal }
