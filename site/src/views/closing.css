.result { display: grid; grid-template-columns: 2.5rem 1fr 1fr; align-items: center; gap: 0.5rem; min-height: 2rem; }
.decided { grid-column: span 2; font: 1.02rem var(--font-heading); }
.results { margin-top: 0.6rem; }
.ruled > li { padding: 0.25rem 0; }
.meter { height: 0.4rem; margin-inline-start: auto; background: var(--clay); opacity: 0.55; }
b { min-width: 1.1rem; text-align: end; }
