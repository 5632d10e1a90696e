nav { position: absolute; top: 0.75rem; left: 0.75rem; display: flex; gap: 0.4rem }

/* The look enlarges these for a touch screen, where they'd then run under the notices and the map. */
nav button { width: 2rem; min-width: 0; height: 2rem; min-height: 0; padding: 0 }

.minimap, .prompt, .briefing { position: absolute; border: 1px solid var(--edge); border-radius: 0.8rem; background: #0d0e20e8 }
.minimap { top: 0.75rem; right: 0.75rem; width: var(--map-width); aspect-ratio: 1.7; padding: 0.3rem }
.ghost-here { fill: var(--ghost); fill-opacity: 0.3; stroke: var(--ghost); stroke-width: 3 }
.here { fill: #ff8a4c; stroke: white; stroke-width: 3 }

:is(.prompt, .briefing) :is(h1, p) { margin: 0 }
:is(.prompt, .briefing) strong { color: var(--beam) }

/* Neither the lawyer nor a waiting car is ever fined, so a prompt takes the place of a notice. */
.prompt {
  inset: var(--notice-inset);
  display: flex;
  flex-wrap: wrap;
  align-items: center;
  gap: 0.15rem 0.5em;
  max-width: var(--notice-width);
  padding: 0.3em 0.5em;
  font-size: var(--notice-font-size);
  line-height: 1.15;
}

.prompt button { min-height: 2em; padding: 0 0.5em; font-size: inherit }

/* The car starts halfway down the stage, so the briefing has to end above that. */
.briefing {
  inset: 0.75rem 0.75rem auto;
  display: flex;
  flex-direction: column;
  gap: 0.4rem;
  max-width: 30rem;
  margin-inline: auto;
  padding: 0.9rem 1.25rem;
  font-size: 1rem;
}

.briefing small { color: var(--dim) }
.ways-to-start { display: flex; justify-content: space-between; align-items: center; gap: 0.5rem }

.recess { display: grid; gap: 0.6rem; width: 20rem }
.recess :global(> :not(dialog)) { margin: 0 }

@media (max-width: 58rem) {
  .briefing { top: calc(1.25rem + var(--map-width) / 1.7); font-size: 0.9rem }
}

@media (max-height: 38rem), (max-height: 48rem) and (max-width: 58rem) {
  .briefing { gap: 0.1rem; padding: 0.3rem 0.6rem; font-size: 0.75rem; line-height: 1.15 }
  .briefing h1 { font-size: 1rem; line-height: inherit }
  .briefing small { font: inherit }
  .briefing button { min-height: 1.5rem; padding: 0 0.5rem; font-size: inherit }
}

/* A short window that's as wide as a sideways phone has room for it between the buttons and the map. */
@media (max-height: 38rem) and (min-width: 35rem) {
  .briefing { inset: 0.25rem var(--before-map) auto var(--after-buttons) }
}

/* It only just fits the shortest, so if the device's font is a wide one, the advice scrolls. */
@media (max-height: 23rem) and (min-width: 35rem) {
  .briefing { gap: 0; max-height: calc(48% - 0.25rem); padding: 0.2rem 0.4rem }
  .briefing h1 { font-size: 0.85rem }
  .briefing p { overflow-y: auto }
}
