@import "stet/look";
@import "./styles/paragraph.css";
@import "./styles/timeline.css";
@import "./styles/costs.css";
@import "./styles/dialogs.css";
@import "./styles/print.css";

@palette { color: #2f5d50; gray: warm; buttons: ink }

:root {
  --serif: "Iowan Old Style", "Palatino Linotype", Palatino, Charter, Georgia, "Liberation Serif", serif;
  --font-sans: "Gill Sans", "Gill Sans MT", Seravek, "Segoe UI", "Liberation Sans", sans-serif;
  --font-heading: var(--serif);
  --radius: 4px;
  --paper: light-dark(#faf6ed, #1c1a17);
  --wash: light-dark(#f0e9d9, #292621);
  --rule: light-dark(#d9cfb9, #454037);
  --ink: light-dark(#26221c, #eee7d8);
  --pencil: light-dark(#6e6557, #a99f8d);
  --red: light-dark(#b3261e, #ff9084);
}

/* A topic has one colour in the paragraph, the timeline and the trades. */
.topic-venue { --topic: light-dark(#1f6350, #72c7ab) }
.topic-catalogue { --topic: light-dark(#30548f, #92b3ee) }
.topic-preview { --topic: light-dark(#74458c, #c9a1de) }
.topic-reserves { --topic: light-dark(#8c5d0a, #e2b45e) }
.topic-pickup { --topic: light-dark(#136a80, #6fc4da) }
.topic-piano { --topic: light-dark(#6e4636, #d3a793) }
.topic-leftovers { --topic: light-dark(#586a1c, #b3c66f) }

html, body { background: var(--paper); color: var(--ink) }

.page { max-width: 78rem; margin: 0 auto; padding: 0 clamp(1rem, 4vw, 3rem) 3rem; overflow-x: clip }

.headline { font: 400 clamp(1.7rem, 3.4vw, 2.6rem) / 1.2 var(--serif); letter-spacing: -0.01em; overflow-wrap: anywhere }

.sheet h2, h3, .topic-label, .proceeds dt { font: 600 0.72rem / 1.4 var(--font-sans); letter-spacing: 0.09em; text-transform: uppercase; color: var(--pencil) }

.sheet { display: grid; grid-template-columns: minmax(0, 1fr) 17.5rem; gap: 1.1rem 3rem; align-items: start }
.sheet > :first-child { grid-column: 1 / -1 }
.plan { display: grid; grid-template-columns: minmax(0, 1fr); gap: 1rem }

@media screen and (max-width: 58rem) {
  .sheet { grid-template-columns: minmax(0, 1fr) }
}

/* If there's no room beside the page's name, the buttons all go below it, and keep their size. */
.toolbar { display: flex; flex-wrap: wrap; align-items: center; gap: 0.25rem; margin-bottom: 1.4rem; padding: 0.7rem 0; border-bottom: 1px solid var(--ink) }
.tools { display: flex; flex-wrap: wrap; justify-content: end; gap: 0.25rem; margin-left: auto }
.tools button { flex: none }
.wordmark { flex: 1; font: 400 clamp(0.62rem, 2vw, 0.85rem) / 1.25 var(--serif); letter-spacing: 0.16em; text-transform: uppercase }
.unreadable { margin-bottom: 1.4rem }
