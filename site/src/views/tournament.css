.setup { width: min(42rem, 100vw - 2rem); max-width: none; }
.pair { align-items: start; }
textarea { height: 8.5rem; field-sizing: fixed; }
