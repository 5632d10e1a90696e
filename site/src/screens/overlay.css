nav { position: absolute; top: 0.75rem; left: 0.75rem; display: flex; gap: 0.4rem }

.minimap, .notice { position: absolute; border: 1px solid var(--edge); border-radius: 0.8rem; background: #0d0e20e8 }
.minimap { top: 0.75rem; right: 0.75rem; width: clamp(7rem, 17vw, 15rem); aspect-ratio: 1.7; padding: 0.3rem }
.here { fill: #ff8a4c; stroke: white; stroke-width: 3 }

.notice { top: 0.75rem; left: 50%; translate: -50%; padding: 0.9rem 1.25rem }
.notice :is(h1, p) { margin: 0 }
.brief { display: flex; align-items: center; gap: 1rem; padding-block: 0.5rem; white-space: nowrap }
.briefing { display: grid; gap: 0.4rem; width: min(30rem, 100% - 1.5rem); font-size: 1rem }
.briefing small { color: var(--dim) }
.prompt { display: flex; justify-content: space-between; align-items: center; gap: 0.5rem }
.prompt strong { color: var(--beam) }

.recess { display: grid; gap: 0.6rem; width: 20rem }
.recess :global(> :not(dialog)) { margin: 0 }

@media (max-width: 58rem) {
  .briefing { font-size: 0.9rem }
  .notice { top: calc(1.25rem + clamp(7rem, 17vw, 15rem) / 1.7) }
}

@media (max-height: 36rem) {
  .notice { padding: 0.3rem 0.75rem }
  .notice button { min-height: 1.75rem; padding-block: 0 }
  .briefing { gap: 0 }
  .brief, .briefing { font-size: 0.75rem }
  .briefing h1 { font-size: 1rem }
}

/* A phone that's held sideways has room for a notice between the buttons and the map. */
@media (max-height: 32rem) and (min-width: 35rem) {
  .notice { top: 0.4rem }
  .briefing { width: clamp(12.5rem, 100% - 27rem, 30rem) }
}
