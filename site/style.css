@import "stet/look";

@palette { color: #ffcf5a; gray: cool }

/* Each view's own styles are beside it, in src/. */
:root {
  --night: #0a0b1a;
  --panel: #12142a;
  --edge: #2e3260;
  --dim: #a3a8cf;
  --beam: #ffd772;
  --alarm: #ff7a80;
  --sign-red: #e5282f;
  --sign-blue: #1667e0;
  --typewriter: ui-monospace, "DejaVu Sans Mono", Menlo, Consolas, monospace;
}

body { background: var(--night) }
