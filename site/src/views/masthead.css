header {
  display: flex;
  flex-wrap: wrap;
  align-items: center;
  gap: 0.5rem 2.5rem;
  padding: 0.7rem var(--gutter);
  background: var(--green);
  color: var(--paper);
}

hgroup { display: block; }
h1 { margin: 0; font-size: 1.45rem; line-height: 1.15; }
.eyebrow { color: var(--ball); }
nav { display: flex; gap: 0.15rem; }
nav button { padding: 0.3rem 0.65rem; border-radius: 1rem; color: inherit; }
nav button:hover:enabled { background: #ffffff22; }
nav button:disabled { opacity: 0.45; }
nav button[aria-pressed="true"]:enabled { background: var(--ball); color: var(--green); font-weight: 700; }
header :global(button:focus-visible) { outline-color: var(--ball); }
.tools { display: flex; align-items: center; gap: 0.25rem; margin-inline-start: auto; }
.tools :global(input) { width: 13.5rem; margin-inline-end: 0.5rem; background: var(--paper); color: var(--ink); }
.tools > :global(button) { color: inherit; }
.tools > :global(button:is(:hover:enabled, [aria-expanded="true"])) { background: #ffffff22; }

@media (max-width: 40rem) {
  nav, .tools { flex: 1 0 100%; justify-content: space-between; }
  .tools :global(input) { flex: 1; width: 0; }
}
