.closing { display: grid; grid-template-columns: minmax(0, 1fr); gap: 1rem; }

header, footer { display: flex; flex-wrap: wrap; gap: 0.75rem 2rem; align-items: center; justify-content: space-between; }

/* The striped edge is a shop's awning. */
header {
  padding: 2.75rem 1.25rem 1.1rem;
  border: 1px solid var(--border);
  border-radius: var(--radius);
  background:
    radial-gradient(circle at 20px 0, #e02f73 19.5px, transparent 20.5px) 0 12px / 80px 21px repeat-x,
    radial-gradient(circle at 60px 0, #ffe3ec 19.5px, transparent 20.5px) 0 12px / 80px 21px repeat-x,
    linear-gradient(90deg, #e02f73 50%, #ffe3ec 50%) 0 0 / 80px 12px repeat-x,
    var(--card);
}

hgroup { outline: none; }
hgroup p { margin: 0; color: var(--muted-foreground); }
hgroup .comparison { color: var(--primary-text); font-size: 1.1rem; font-weight: 700; }
h2 { margin: 0; font-size: clamp(1.4rem, 5vw, 2.1rem); font-weight: 800; }

.goals { display: flex; flex-wrap: wrap; gap: 0.3rem 1.75rem; width: 100%; margin: 0; padding: 0; list-style: none; }
.goals li { display: flex; gap: 0.4rem; align-items: center; color: var(--muted-foreground); font-size: 1rem; }
.goals .met { color: var(--foreground); font-weight: 600; }
.goals .star { font-size: 1.5rem; }
.alert { width: 100%; margin: 0; }

.panels { display: grid; grid-template-columns: repeat(auto-fit, minmax(min(100%, 17.5rem), 1fr)); gap: 0.75rem; }
details { padding-inline: 0.75rem; border: 1px solid var(--border); border-radius: var(--radius); background: var(--card); }
.moral { flex: 1 1 22rem; margin: 0; font-size: 1.05rem; }
footer { align-items: end; }
footer button, footer select { min-height: 2.75rem; }

/* The button and its hour read as one control. */
.practice-from { display: flex; gap: 2px; }
.practice-from button { border-start-end-radius: 0; border-end-end-radius: 0; }
.practice-from select { width: auto; border-start-start-radius: 0; border-end-start-radius: 0; }

/* The line is kept while it's empty, so that the buttons don't move under a finger. */
.copy-status {
  contain: inline-size;
  min-height: 1lh;
  margin: 0 0 0.4rem;
  scroll-margin: 0.5rem;
  color: var(--primary-text);
  font-weight: 600;
  overflow-wrap: anywhere;
}

@media (width < 640px) {
  header { padding-inline: 0.75rem; }
  .next-steps, .practice-from, footer button { flex-grow: 1; }
}
