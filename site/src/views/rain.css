.forecast { display: grid; gap: 0.4rem; }
.forecast ul { margin: 0; padding: 0; list-style: none; font-size: 0.82rem; }
.forecast li, .forecast p { margin: 0; }
