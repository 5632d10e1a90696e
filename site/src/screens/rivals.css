/* The car starts halfway down the stage, so this begins below that, and ends above the pedals. */
.rivals {
  position: absolute;
  inset: 60% 0.75rem auto;
  display: grid;
  gap: 0.4rem;
  width: fit-content;
  margin-inline: auto;
  padding: 0.5rem;
  border: 1px solid var(--edge);
  border-radius: 0.8rem;
  background: #0d0e20e8;
}

.choice { display: flex; flex-wrap: wrap; justify-content: center; align-items: center; gap: 0 0.6em }
.choice strong { color: var(--ghost) }
.options { display: grid; grid-template-columns: repeat(3, 1fr); gap: 0.25em }

.options button {
  display: grid;
  place-content: center;
  gap: 0;
  min-height: 0;
  padding: 0.2em 0.5em;
  border: 1px solid var(--edge);
  border-radius: 0.5em;
  font-size: inherit;
  line-height: 1.15;
  text-align: center;
  white-space: nowrap;
}

.options button:hover { border-color: var(--ghost) }
.options [aria-pressed=true] { background: var(--ghost); color: var(--night) }
small { color: inherit; font: inherit }

@media (max-width: 30rem), (max-height: 48rem) {
  .rivals { top: 53.5%; gap: 0.2rem; padding: 0.25rem; font-size: 0.75rem; line-height: 1.15 }
  .watch { min-height: 1.5rem; padding: 0 0.5rem; font-size: inherit }
}

/* On a phone that's held sideways, it stands between the pedals. */
@media (max-height: 32rem) and (min-width: 35rem) {
  .rivals { top: 55%; inset-inline: 11.4rem }
  .options button { padding-inline: 0.3em }
}
