.account { width: min(32rem, 100vw); max-width: none; background: var(--paper); }
hgroup { display: block; }
h2 { margin: 0; font-size: 1.8rem; }
.outcome { display: grid; grid-template-columns: 5rem 1fr; align-items: baseline; gap: 0.7rem 0.5rem; margin: 0.7rem 0 0; }
dt { font-size: 0.8rem; color: var(--faded); }
dd { margin: 0; font: 1.02rem/1.3 var(--font-heading); }
dd .note, small { font-family: var(--font-sans); }
small { margin-inline-start: 0.3rem; font-size: 0.78rem; color: var(--faded); }
.rival { margin-bottom: 0.5rem; }
.ledger { margin: 0.8rem 0 0.6rem; padding: 0.5rem 0.8rem; list-style: none; font-size: 0.85rem; background: var(--shade); }
.ledger li { margin: 0; padding: 0.1rem 0; }
.ledger .total { margin-top: 0.2rem; padding-top: 0.3rem; border-top: 1px solid var(--rule); font-weight: 700; }
