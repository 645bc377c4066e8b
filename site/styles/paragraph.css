.paragraph { font: 400 clamp(1.2rem, 2vw, 1.5rem) / 1.7 var(--serif) }
.unbroken { white-space: nowrap }
.stroke { color: var(--pencil); opacity: 0.5 }

/* A button that reads as part of its sentence. */
.phrase {
  display: inline;
  width: auto;
  min-height: 0;
  padding: 0;
  border: 0;
  border-radius: 2px;
  background: none;
  box-shadow: none;
  color: var(--topic, inherit);
  font: inherit;
  letter-spacing: inherit;
  vertical-align: baseline;
  cursor: pointer;
  text-decoration: underline dotted 1px;
  text-underline-offset: 0.22em;
  transition: color 0.25s;
}

.phrase::after { content: none }
.phrase:hover { background: var(--wash) }
.offered { font-style: italic }
.settled { text-decoration: underline solid 2px }

.struck {
  color: var(--pencil);
  text-decoration: line-through solid 1px var(--ink);
}

.floating-panel { font: 400 0.9rem / 1.4 var(--font-sans); letter-spacing: 0; white-space: normal }

/* A note may lie over another phrase, which still has to take a click. */
.floating-panel:is([role="tooltip"], :has([role="tooltip"])) { pointer-events: none }

.alternative { display: grid; max-width: 20rem; gap: 0.1rem; padding-block: 0.25rem; white-space: normal; text-align: start }
.alternative strong { font: 400 1.2rem var(--serif) }
.alternative strong:not(.struck) { color: var(--topic) }
.alternative small { color: var(--pencil) }

.clashing {
  --blush: color-mix(in srgb, var(--red) 9%, transparent);
  background: linear-gradient(var(--blush), var(--blush)) center / 100% 70% no-repeat;
  color: var(--red);
  text-decoration: underline wavy 1.5px;
}

.particulars { margin-top: 0.4rem; color: var(--pencil); font: 400 clamp(1rem, 3vw, 1.15rem) / 1.5 var(--serif) }
.house, .days-off, .in-hand { white-space: normal; text-align: start }
.facts form .alert { margin: 0 }
.stale { margin-top: 0.4rem; color: var(--red) }

/* It keeps its height, so that the timeline stays under the finger that's dragging it. */
.standing { display: flex; align-items: center; justify-content: space-between; gap: 1rem; min-height: 4rem; border-block: 1px solid var(--rule); outline: none }
.standing p { margin: 0; font: italic 400 1.1rem / 1.25 var(--serif); outline-offset: 0 }
.standing button { flex: none }
.standing.alarming { border-color: var(--red); color: var(--red) }
.standing small { display: block; margin-top: 0.15rem; line-height: 1.3 }

@media screen and (max-width: 34rem) {
  .standing { flex-direction: column; align-items: start; justify-content: center; gap: 0.6rem; min-height: 7.5rem }
}
