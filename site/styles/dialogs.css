dialog { width: min(37rem, 94vw); max-width: none; background: var(--paper); color: var(--ink) }
dialog h2 { font: 400 1.65rem / 1.2 var(--serif); outline: none }
dialog footer { background: var(--paper) }

.reason { font: 400 1.15rem / 1.45 var(--serif) }
.bargain h3 { margin-top: 1.4rem }

.trades { margin: 0.4rem 0 0; padding: 0; border-bottom: 1px solid var(--rule); list-style: none; outline: none }
.trades li { display: flex; align-items: center; justify-content: space-between; gap: 1rem; margin: 0; padding: 0.65rem 0; border-top: 1px solid var(--rule) }
.trades p { margin: 0; font: 400 1.1rem / 1.45 var(--serif) }
.trades .topic-label { margin-right: 0.4rem }
.trades del, .trades small { color: var(--pencil); background: none }
.trades ins { color: var(--topic); background: none; text-decoration: none; white-space: nowrap }
.trades .why { display: block; margin-bottom: 0.3rem; font: italic 400 0.95rem / 1.35 var(--serif) }
.trades button { flex: none }
.freed p { overflow-wrap: anywhere }

.entries { margin-bottom: 0; padding: 0; border-bottom: 1px solid var(--rule); list-style: none }
.entries li { display: flex; flex-wrap: wrap; align-items: center; justify-content: end; gap: 0 0.25rem; margin: 0; padding: 0.5rem 0; border-top: 1px solid var(--rule) }
.entries div { flex: 1 1 15rem; min-width: 0 }
.entries p { margin: 0; font: 400 1.1rem / 1.3 var(--serif); overflow-wrap: anywhere }
.entries small { color: var(--pencil) }
.editor .columns { --column-width: 12rem; --gap: 1rem }

/* A long list scrolls under its buttons. The shadow covers the dialog's padding. */
.editor { scroll-padding-bottom: 6rem }
.editor > footer { position: sticky; bottom: 0; box-shadow: 0 0 0 0.75rem var(--paper), 0 1.5rem 0 0.75rem var(--paper) }

/* A refusal is in the footer, so that it comes into sight along with Save. */
.editor footer { flex-wrap: wrap }
.editor footer .alert { flex: 1 0 100%; margin: 0 }

@media (max-width: 34rem) {
  .trades li { flex-direction: column; align-items: start; gap: 0.5rem }
  .trades .topic-label { display: block; margin-top: 0.3rem }
}
