@media screen {
  .paper-only { display: none }
}

@media print {
  html:root { --paper: white; --wash: #f1eee7; font-size: 13px }
  body .page { padding: 0 }
  .page :is(.unprintable, .toolbar, .unreadable, .standing, .hint, .stale button) { display: none }
  /* Stet's look would print an open dialog in the page's place. */
  .page dialog { display: none }
  .page .sheet { grid-template-columns: minmax(0, 1fr) 15rem; column-gap: 2rem }
  .page .paragraph { font-size: 1.45rem }
  .page .phrase { text-decoration: none }
  .refusal { font: 400 1.5rem var(--serif) }
  .signatures { display: flex; gap: 2rem; margin-top: 6rem; break-inside: avoid }
  .signatures p { flex: 1; padding-top: 0.3rem; border-top: 1px solid var(--ink); font-family: var(--serif) }
}
