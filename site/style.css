@import "stet/look";

@palette { color: #ffcf5a; gray: cool }

/* Each view's own styles are beside it, in src/. */
:root {
  --night: #0a0b1a;
  --panel: #12142a;
  --edge: #2e3260;
  --dim: #a3a8cf;
  --beam: #ffd772;
  --ghost: #8fe3ff;
  --alarm: #ff7a80;
  --sign-red: #e5282f;
  --sign-blue: #1667e0;
  --typewriter: ui-monospace, "DejaVu Sans Mono", Menlo, Consolas, monospace;
}

body { background: var(--night) }

/* It's always night here, so these tint the look's dark colors to match the town. */
main.dark {
  --background: var(--night);
  --card: var(--panel);
  --popover: var(--panel);
  --secondary: #272b54;
  --muted: #272b54;
  --accent: #343970;
  --border: var(--edge);
}

/* On a phone that's held sideways, the pedals move down beside the dashboard's dials. */
@media (max-height: 32rem) and (min-width: 36rem) {
  main:has(.pedals:not(.replayed)) { --room-for-pedals: 9.75rem }
}

main:has(.transport) { --transport-height: 2.75rem }

/* On a phone that's upright, a replay's controls take two rows. */
@media (max-width: 30rem) {
  main:has(.transport) { --transport-height: 5rem }
}

/* The car moves in a circle round the middle of the stage, and a notice has to keep out of that. In
   a tall window or a wide one, there's room under the buttons. */
main {
  --map-width: clamp(7rem, 17vw, 15rem);
  --after-buttons: 10.4rem;
  --before-map: calc(var(--map-width) + 1.15rem);
  --notice-inset: 3.1rem auto auto 0.75rem;
  --notice-width: min(14rem, 100vw - 0.75rem - var(--before-map));
  --notice-font-size: 0.75rem;
}

@media (min-width: 58.01rem) and (min-height: 38.01rem) {
  main { --notice-width: 17rem; --notice-font-size: 0.9rem }
}

/* In a short window, a replay's pedals would reach a larger map. */
@media (max-height: 32rem) {
  main:has(.transport) { --map-width: min(clamp(7rem, 17vw, 15rem), 40vh) }
}

/* A squarish window only has room between the buttons and the map. */
@media (min-aspect-ratio: 5/7) and (max-aspect-ratio: 3/2) and (min-height: 32.01rem) {
  main {
    --notice-inset: 0.4rem auto auto var(--after-buttons);
    --notice-width: min(17rem, 100vw - var(--after-buttons) - var(--before-map));
  }
}

/* On a phone that's held sideways, a wider one would hide the road. */
@media (max-height: 32rem) and (min-width: 35rem) {
  main { --notice-width: 9rem }
}

.toasts { --toasts-inset: var(--notice-inset); max-width: var(--notice-width) }
.toasts, .toast { pointer-events: none }
.toast :is(button, kbd) { display: none }

.toast {
  margin: 0 0 0.4rem;
  padding: 0.3em 0.5em;
  border-color: var(--sign-red);
  font-size: var(--notice-font-size);
  font-weight: 700;
  line-height: 1.15;
  white-space: pre-line;
}

/* The newest comes first. Only a wide window has room for more, down the side of the stage. */
.toast:nth-child(n + 4) { display: none }

@media (max-aspect-ratio: 3/2), (max-height: 32rem) {
  .toast:nth-child(n + 2) { display: none }
}

@media (prefers-reduced-motion: reduce) {
  * { animation: none !important }
}
