/* A link is a block of its own, so no mark in the words round it can reorder it. Isolating it
   wouldn't do, since a browser ignores that once the marks before it are nested 125 deep. */
a { display: inline-block; max-width: 100%; direction: ltr; unicode-bidi: bidi-override }
