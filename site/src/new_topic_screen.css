form { max-width: none }
textarea { min-height: 12rem; font-size: 1rem }
