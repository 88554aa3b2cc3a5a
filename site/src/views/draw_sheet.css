.bracket { display: flex; overflow-x: auto; }
section { display: flex; flex: 1 0 14rem; flex-direction: column; }
h3.eyebrow { margin-bottom: 0.5rem; }
section + section h3 { padding-inline-start: 1.5rem; }
.branch { position: relative; display: flex; flex: 1 0 3.4rem; align-items: center; }

/* The fork that joins a tie to the two that feed it. */
section + section .branch { padding-inline-start: 1.5rem; background: linear-gradient(var(--rule) 0 0) 0.75rem 50% / 0.75rem 1px no-repeat; }
section + section .branch::before { content: ""; position: absolute; inset: 25% auto 25% 0; width: 0.75rem; border: 1px solid var(--rule); border-left: 0; }

.tie { position: relative; display: block; width: 100%; padding: 0; border: 1px solid var(--rule); border-radius: 2px; color: inherit; opacity: 1; text-align: start; }
.tie:has(.start) { background: var(--pale-green); }
button.tie:hover:enabled { background: var(--pale-ball); }
.line { display: block; height: 1.4rem; padding: 0 0.5rem; overflow: hidden; font: 0.95rem/1.4rem var(--font-heading); white-space: nowrap; text-overflow: ellipsis; }
.line + .line { border-top: 1px solid var(--shade); }
.won { font-weight: 700; }
.lost, small { color: var(--faded); }
.start { position: absolute; top: 0.2rem; right: 0.4rem; font-size: 0.7rem; color: var(--green); }

@media print {
  section { flex-basis: 0; min-width: 0; }
  .line { font-size: 0.7rem; }
}
