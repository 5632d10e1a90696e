/* The stage needs this height too, so it's set on the whole page. */
:global(main):has(.transport) { --transport-height: 2.75rem }

.transport {
  display: flex;
  flex: none;
  justify-content: space-between;
  align-items: center;
  gap: 0 0.6rem;
  height: var(--transport-height);
  padding: 0 0.5rem;
  border-top: 1px solid var(--edge);
  background: var(--panel);
  user-select: none;
  -webkit-user-select: none;
}

.keys { display: flex; gap: 0.25rem }

/* Quick taps on a step button mustn't zoom the page. */
button { min-width: 2.25rem; min-height: 2.25rem; height: 2.25rem; touch-action: manipulation }
.icon { width: 2.25rem }
.wheel { flex: none; color: var(--beam) }
.segmented button { min-height: 2rem; height: 2rem; padding: 0 }

.timeline { --thumb: 16px; position: relative; flex: 1; min-width: 0 }
input { display: block; width: 100%; height: 2.25rem; margin: 0; touch-action: none }

/* The middle of the thumb stops half its width from each end. */
.marks { position: absolute; inset: 0 calc(var(--thumb) / 2); pointer-events: none }
.marks span { position: absolute; translate: -50% }
.reading { top: 2px; width: 8px; height: 8px; border-radius: 50%; background: white }
.reading.red { background: #ff4a52 }
.reading.blue { background: #3d9bff }
.fine { bottom: 2px; width: 2px; height: 8px; background: var(--alarm) }

/* Its words go on two lines, to leave the timeline room. */
@media (max-width: 48rem) {
  .wheel { width: 4rem; padding: 0; font-size: 0.75rem; line-height: 1.1; white-space: normal }
}

/* On a phone that's upright, the controls take two rows. */
@media (max-width: 30rem) {
  :global(main):has(.transport) { --transport-height: 5rem }
  .transport { flex-wrap: wrap; align-content: center; row-gap: 0.2rem }
  .wheel, .timeline { order: -1 }
  .timeline { flex-basis: calc(100% - 5rem) }
}

/* In a short window, a replay's pedals would reach a larger map. */
@media (max-height: 32rem) {
  :global(main):has(.transport) { --map-width: min(clamp(7rem, 17vw, 15rem), 40vh) }
}
