.pedals {
  --size: 3.25rem;
  position: absolute;
  inset: auto 0.75rem 1.75rem;
  display: grid;
  grid-template: "left right . slide brake gas" var(--size) / var(--size) var(--size) 1fr 6.5rem var(--size) var(--size);
  gap: 0.4rem;
  pointer-events: none;
}

button {
  display: grid;
  place-items: center;
  place-content: center;
  gap: 0.15rem;
  border: 1px solid #555b99;
  border-radius: 0.7rem;
  background: #12142ac0;
  font-weight: 700;
  line-height: 1.1;
  pointer-events: auto;
  touch-action: none;
  outline: none;
}

small { color: inherit; font-size: 0.7rem; font-weight: 400 }
button.held { background: var(--beam); color: var(--night) }
.pedal-left { grid-area: left }
.pedal-right { grid-area: right }
.pedal-slide { grid-area: slide }
.pedal-brake { grid-area: brake }
.pedal-gas { grid-area: gas }
.for-fingers { display: none }

@media (pointer: coarse), (max-width: 30rem), (max-height: 32rem) {
  .pedals {
    --size: min(5rem, 21vw);
    grid-template: ". . . . brake" 2.75rem "left right . slide gas" var(--size) / var(--size) var(--size) 1fr var(--size) var(--size);
  }
}

@media (pointer: coarse) {
  .for-keys { display: none }
  .for-fingers { display: flex }
}

/* On any sideways phone but the smallest, the pedals move down beside the dials, and the dashboard
   makes room for them. style.css says why this is 36rem and not 35. */
@media (max-height: 32rem) and (min-width: 36rem) {
  :global(main):has(.pedals:not(.replayed)) { --room-for-pedals: 9.75rem }
  .pedals { --size: 4rem; position: fixed; bottom: 0.5rem; z-index: 1 }
}

/* In a replay they only show what was held, so they needn't be large enough for a thumb. */
@media (pointer: coarse), (max-width: 58rem), (max-height: 32rem) {
  .pedals.replayed {
    --size: 2.4rem;
    position: absolute;
    bottom: 1.4rem;
    grid-template: "left right . slide brake gas" var(--size) / var(--size) var(--size) 1fr 3.25rem var(--size) var(--size);
    gap: 0.25rem;
  }
}
