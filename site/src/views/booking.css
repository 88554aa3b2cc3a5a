.booking {
  display: flex;
  flex-direction: column;
  align-items: stretch;
  justify-content: center;
  gap: 0;
  width: 100%;
  height: 100%;
  min-height: 0;
  padding: 0 0.5rem;
  border-radius: 0;
  text-align: start;
}

button:hover { background: var(--pale-ball); }
button:focus-visible { outline-offset: -2px; }
.barred { opacity: 0.35; }
.empty-seat { justify-content: start; min-height: 0; font-size: 0.75rem; font-style: italic; text-align: start; color: var(--green); }
.held, button[aria-pressed="true"] { background: var(--ball); }
.finished .name { color: var(--faded); }
.pinned { box-shadow: inset 3px 0 var(--green); }
.times { display: flex; justify-content: space-between; align-items: center; font-size: 0.68rem; color: var(--faded); }
.seat { display: flex; align-items: baseline; justify-content: start; gap: 0.3rem; min-height: 0; line-height: 1.02rem; white-space: nowrap; }
.name { overflow: hidden; text-overflow: ellipsis; font: 0.98rem/1.06rem var(--font-heading); }
i { font-size: 0.7rem; line-height: 1; color: var(--faded); }
.change { margin-inline-start: auto; font-size: 0.75rem; line-height: 1; }

@media print {
  .name { font-size: 0.82rem; line-height: 0.92rem; }
}
