form { max-width: none; margin-block-start: 2rem }
textarea { min-height: 7rem; font-size: 1rem }
footer { margin: 0; padding: 0; border: 0 }
