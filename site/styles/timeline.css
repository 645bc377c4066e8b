.timeline { display: grid; grid-template-columns: minmax(0, 1fr); gap: 0.7rem; print-color-adjust: exact }
.strip { position: relative; margin: 42px 0 26px }
.days { --gap: 1px; display: flex; height: 14px }

/* On a long strip, a day may be narrower than the gap between two. */
.days.long { --gap: 0px }

.day { position: relative; flex: 1; min-width: 0; background: var(--wash); box-shadow: inset calc(-1 * var(--gap)) 0 var(--paper) }
.day.weekend { background: color-mix(in srgb, var(--rule) 70%, var(--wash)) }
.day.afterward { background: linear-gradient(var(--rule), var(--rule)) center / 100% 1px no-repeat }
.day.too-soon::after { content: ""; position: absolute; inset: -3px 0; border-block: 2px solid var(--red); background: color-mix(in srgb, var(--paper) 55%, transparent) }

/* A day off has a cross on it and a bar under it. The bar still shows on a day that's too narrow
   for the cross. */
.day.off::before, .absences li::before {
  --stroke: transparent calc(50% - 0.8px), var(--cross, var(--ink)) 0 calc(50% + 0.8px), transparent 0;
  content: "";
  box-sizing: content-box;
  height: 14px;
  padding-bottom: 3px;
  border-bottom: 3px solid var(--ink);
  background: linear-gradient(45deg, var(--stroke)), linear-gradient(-45deg, var(--stroke));
  background-position: center 3px;
  background-size: min(8px, 100%) 8px;
  background-repeat: no-repeat;
}

.day.off::before { position: absolute; inset: 0 0 auto; z-index: 1; pointer-events: none }
.day.off:not(.too-soon):has(.work:not(.pencilled)) { --cross: var(--paper) }

.work { position: absolute; inset: 0 var(--gap) 0 0; background: var(--topic) }
.work.pencilled { background: repeating-linear-gradient(135deg, var(--topic) 0 1.5px, var(--paper) 1.5px 4px) }

/* A number stands over its job's first day. As days get narrower than 1.2em, crowded numbers slide
   back, by up to a day for each of their --crowding, but stay on the strip. */
.work b {
  --day: calc(100% + var(--gap));
  --slide: clamp(0px, (1.2em - var(--day)) / (3 * var(--scale) - 1), var(--day));
  position: absolute;
  bottom: calc(100% + 0.3em);
  left: max(50% - var(--crowding) * var(--slide), var(--jobs-before) * 1.05em - var(--days-before) * var(--day));
  z-index: 1;
  translate: -50%;
  background: var(--paper);
  color: var(--topic);
  font-size: 0.72rem;
  line-height: 1.1;
}

.monday, .go-ahead { position: absolute; left: 0; padding-left: 4px; border-left: 1px solid; color: var(--pencil); font-size: 0.7rem; line-height: 1; white-space: nowrap }
.monday { top: 100%; padding-top: 8px; border-color: var(--rule) }
.go-ahead { bottom: 100%; height: 2.1rem }
.too-soon .go-ahead, .late { color: var(--red) }

/* Each of these is as wide as the room that its label has. */
.week, .run-up { position: absolute; inset-block: 0; container-type: inline-size; pointer-events: none }
.week { width: calc(700% * var(--scale)) }

@container (width < 3.4rem) {
  .optional .monday { display: none }
}

@container (width < 5.2rem) {
  .go-ahead { left: auto; right: calc(100% - 1px); padding: 0 4px 0 0; border-left: 0; border-right: 1px solid }
}

/* The key hangs above the start of its day, on a stem that crosses the strip. */
.keys { position: absolute; bottom: 32px; left: -15px; z-index: 1; display: grid; place-items: center; width: 30px; height: 30px; border-radius: 50%; background: var(--ink); color: var(--paper) }
.keys::after { content: ""; position: absolute; top: 100%; left: 14px; width: 2px; height: 36px; background: var(--ink) }

.diary { display: grid; grid-template-columns: repeat(auto-fill, minmax(12.25rem, 1fr)); gap: 0.5rem 0.6rem; margin: 0; padding: 0; list-style: none }
.diary li { display: flex; gap: 0.45rem; margin: 0; font: 400 1rem / 1.25 var(--serif); counter-increment: job }
.diary li::before { content: counter(job); flex: none; display: grid; place-items: center; width: 1.2rem; height: 1.2rem; border: 1px solid var(--topic); border-radius: 50%; background: var(--topic); color: var(--paper); font: 700 0.7rem var(--font-sans) }
.diary li.pencilled { font-style: italic }
.diary li.pencilled::before { background: none; color: var(--topic) }
.diary small, .absences small { display: block; color: var(--pencil); font: 400 0.74rem / 1.5 var(--font-sans) }

@media screen and (max-width: 34rem) {
  .diary { grid-template-columns: 1fr }
  .diary span { display: flex; flex: 1; flex-wrap: wrap; align-items: baseline; justify-content: space-between; column-gap: 0.5rem }
}

.absences { display: grid; grid-template-columns: repeat(auto-fill, minmax(min(100%, 18rem), 1fr)); gap: 0.4rem 0.6rem; margin: 0; padding: 0.7rem 0 0; border-top: 1px solid var(--rule); list-style: none }
.absences li { display: flex; gap: 0.45rem; margin: 0; font: 400 1rem / 1.25 var(--serif); overflow-wrap: anywhere; break-inside: avoid }
.absences li::before { flex: none; width: 1.2rem }

.deadline { margin: 0.3rem 0 0; font: 400 1.1rem / 1.4 var(--serif) }
.hint { color: var(--pencil) }

/* The slider and the grip are both unseen. Only the grip, which lies over the key, takes a press. */
.strip input { position: absolute; inset: 0; width: 100%; height: 100%; min-height: 0; margin: 0; opacity: 0; pointer-events: none }
.grip { position: absolute; bottom: -6px; z-index: 2; width: 44px; height: 72px; margin-left: -22px; cursor: ew-resize; touch-action: pan-y; user-select: none }
.strip:has(.grip:hover) .keys { box-shadow: 0 0 0 5px var(--rule) }
.strip:has(input:focus-visible) .keys { outline: 2px solid var(--ink); outline-offset: 2px }
