.placard {
  position: relative;
  min-height: 6.4rem;
  margin-top: 12px;
  padding: 11px 44px 12px 20px;
  border: 1px solid var(--border);
  border-radius: 4px;
  background: var(--card);
  font-variant-numeric: lining-nums;
  line-height: 1.35;
  overflow-wrap: anywhere;
}

/* A verdict stays in view, however tall the wall is, and leaves room above it for a portrait. */
.verdict {
  position: sticky;
  bottom: 8px;
  max-height: 50dvh;
  overflow-y: auto;
  border: 4px double #96681f;
  background: var(--cream);
  box-shadow: 0 4px 24px #000a;
  color: #2b1a22;
}

h3 { margin: 0; color: var(--gold); font-size: 1.2rem; font-style: italic; font-weight: 500 }
.verdict h3 { color: #8a1a2e; font-weight: 600 }
p { margin: 3px 0 0; font-size: 0.95rem }
.aside { font-style: italic; opacity: 0.8 }
button { position: absolute; top: 6px; right: 6px; color: inherit }
button:hover { background: #0002 }

@media (max-width: 600px) {
  .placard { padding: 8px 12px }
  .verdict h3 { padding-right: 28px }
  h3 { font-size: 1.05rem }
  p { font-size: 0.85rem }
  button { top: 2px; right: 2px }
}
