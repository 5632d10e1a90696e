@import "stet/look";

@palette { color: #ffcf5a; gray: cool }

/* Each view's own styles are beside it, in src/. */
:root {
  --night: #0a0b1a;
  --panel: #12142a;
  --edge: #2e3260;
  --dim: #a3a8cf;
  --beam: #ffd772;
  --alarm: #ff7a80;
  --sign-red: #e5282f;
  --sign-blue: #1667e0;
  --typewriter: ui-monospace, "DejaVu Sans Mono", Menlo, Consolas, monospace;
}

body { background: var(--night) }

/* It's always night here, so these tint the look's dark colors to match the town. */
main.dark {
  --background: var(--night);
  --card: var(--panel);
  --popover: var(--panel);
  --secondary: #272b54;
  --muted: #272b54;
  --accent: #343970;
  --border: var(--edge);
}

/* On a phone that's held sideways, the pedals move down beside the dashboard's dials. */
@media (max-height: 32rem) and (min-width: 36rem) {
  main:has(.pedals) { --room-for-pedals: 9.75rem }
}

/* A fine is announced under the buttons, where it covers no pedal and catches no press. */
.toasts { --toasts-inset: 4.5rem auto auto 0.75rem; max-width: min(21rem, 100vw - 1.5rem) }
.toasts, .toast { pointer-events: none }
.toast { border-color: var(--sign-red); font-weight: 700; white-space: pre-line }
.toast :is(button, kbd) { display: none }

/* On a phone that's held sideways, a wider one would hide the road. */
@media (max-height: 32rem) and (min-width: 35rem) {
  .toasts { max-width: 9rem }
  .toast { font-size: 0.75rem }
}

@media (prefers-reduced-motion: reduce) {
  * { animation: none !important }
}
