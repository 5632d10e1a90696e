@import "stet/look";

@palette { color: #ffcf5a; gray: cool }

/* This file has only what the whole page shares. Each view's own styles are beside it, in src/.

   A media query can't use a variable, so the two breaks for a short window are written out there:
   - 35rem (560px) is where a phone that's held sideways begins. The smallest is 568px wide.
   - 36rem (576px) is where the pedals move down beside the dials. That takes width from the pile of
     signs, so the smallest phone keeps its pedals over the road. Only pedals.css has this break. */
:root {
  --night: #0a0b1a;
  --panel: #12142a;
  --edge: #2e3260;
  --dim: #a3a8cf;
  --beam: #ffd772;
  --ghost: #8fe3ff;
  --alarm: #ff7a80;
  --sign-red: #e5282f;
  --sign-blue: #1667e0;
  --typewriter: ui-monospace, "DejaVu Sans Mono", Menlo, Consolas, monospace;
}

body { background: var(--night) }

/* It's always night here, so these tint the look's dark colors to match the town. */
main.dark {
  --background: var(--night);
  --card: var(--panel);
  --popover: var(--panel);
  --secondary: #272b54;
  --muted: #272b54;
  --accent: #343970;
  --border: var(--edge);
}

@media (prefers-reduced-motion: reduce) {
  * { animation: none !important }
}
