article { display: grid; gap: 1.25rem 3rem; }
h2 { grid-column: 1 / -1; }
p:not(.note) { margin: 0.7rem 0 0; }
p:not(.note), li { font: 1.05rem/1.45 var(--font-heading); }
.ruled > li { padding: 0.3rem 0; }

@media (min-width: 60rem) {
  article { grid-template-columns: 1fr 1fr; }
}
