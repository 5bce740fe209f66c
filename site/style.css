@import "stet/look";

@palette { color: #d92b6c; gray: warm }

:root {
  --radius: 14px;
  --font-heading: ui-rounded, "Arial Rounded MT Bold", "Trebuchet MS", system-ui, sans-serif;
}

html, body { background: light-dark(#fff8ec, #1d1a26); }

/* The page is as wide as it can be with the beach and the brake both in the window. */
main {
  display: grid;
  grid-template-columns: minmax(0, 1fr);
  gap: 0.75rem;
  width: min(100%, max(56rem, (100dvh - 14rem) * 2.1 + 2rem));
  margin: auto;
  padding: 0.75rem 1rem 1rem;
}

.stage { overflow: hidden; border-radius: var(--radius); user-select: none; }
.stage svg { display: block; width: 100%; }

/* Whatever belongs to a seller takes its color from --seller. */
.seller-you { --seller: #e02f73; }
.seller-nonna { --seller: #0f8f78; }
.seller-captain { --seller: #5b58dc; }
.seller-zippy { --seller: #d97400; }
