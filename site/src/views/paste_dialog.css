.paste { width: min(56rem, 100vw - 2rem); max-width: none; }
.sides { display: grid; grid-template-columns: repeat(auto-fit, minmax(16rem, 1fr)); gap: 1rem; }
textarea, .readings { height: min(21rem, 36dvh); max-height: none; overflow: auto; font-size: 0.85rem; }
textarea { field-sizing: fixed; resize: none; line-height: 1.7; }
.readings > li { padding: 0.2rem 0; }
