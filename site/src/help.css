.help { width: min(40rem, 100% - 2rem); max-width: none; }
h2 { outline: none; }
ol { display: grid; gap: 0.5rem; padding-inline-start: 1.25rem; }
.rivals { display: flex; flex-wrap: wrap; gap: 0.25rem 1rem; padding: 0; list-style: none; }
.rivals li { display: flex; gap: 0.35em; align-items: center; margin: 0; }
