.dashboard {
  position: relative;
  display: grid;
  grid-template-columns: 7.5rem minmax(0, 44rem) 8.5rem;
  justify-content: center;
  align-items: center;
  gap: 1.75rem;
  flex: none;
  min-height: 8rem;
  margin-top: -1.25rem;
  padding: 0.5rem 1rem 0;
  border-top: 2px solid var(--edge);
  border-radius: 50% 50% 0 0 / 1.25rem 1.25rem 0 0;
  background: linear-gradient(#1b1e3c, #0d0e20);
}

.speedometer { width: 100%; color: white; text-anchor: middle }
.speedometer.over { color: var(--alarm) }
.dial { fill: none; stroke: #3d437c; stroke-width: 6 }
.forbidden { stroke: var(--sign-red) }
.mark { stroke: var(--dim); stroke-width: 1.5 }
.needle { stroke: var(--beam); stroke-width: 4; stroke-linecap: round }
.kmh { fill: currentColor; font-size: 30px; font-weight: 800 }
.unit { fill: var(--dim); font-size: 11px }

.tray { min-width: 0 }
.bans { margin: 0.4rem 0 0; color: var(--dim); text-align: center; line-height: 1.15 }
.bans strong { color: var(--alarm) }

/* The places shrink as the tray fills, so the signs end up on top of each other. */
.pile {
  --sign-size: 3.5rem;
  display: flex;
  align-items: center;
  height: calc(var(--sign-size) + 0.75rem);
  margin: 0;
  padding: 0 var(--sign-size) 0 0.75rem;
  border-radius: 1rem;
  background: #080916;
  box-shadow: inset 0 3px 10px black, 0 1px 0 var(--edge);
  list-style: none;
}

.pile li { display: flex; flex: 0 1 calc(var(--sign-size) * 0.9); min-width: 0; margin: 0; rotate: -9deg; animation: land 0.45s ease-in }
.pile li:nth-child(2n) { rotate: 7deg }
.pile li:nth-child(3n) { rotate: 15deg }
.pile .spent { filter: grayscale(0.7) brightness(0.45) }

dl { display: grid; gap: 0.3rem; margin: 0 }
dt, .gap small { color: var(--dim); font-size: 0.65rem; letter-spacing: 0.15em; text-transform: uppercase }
dd { margin: 0; color: var(--beam); font: 700 1.5rem/1.1 var(--typewriter); white-space: nowrap }
.owing { color: var(--alarm) }

/* It sits on the dashboard's rim, since another row would take room from the stage. */
.gap {
  position: absolute;
  bottom: calc(100% - 0.45rem);
  left: 50%;
  margin: 0;
  padding: 0 0.6em;
  border: 1px solid var(--edge);
  border-radius: 1em;
  background: var(--night);
  color: var(--ghost);
  font-size: 1.25rem;
  line-height: 1.15;
  white-space: nowrap;
  translate: -50%;
}

.gap b { font-family: var(--typewriter); font-weight: 700 }
.gap small { line-height: 1 }
.behind { color: var(--alarm) }
.ahead { color: #6dffb8 }

@keyframes land {
  from { translate: 5rem -14rem; scale: 2.4; opacity: 0 }
  30% { opacity: 1 }
}

@media (max-width: 40rem), (max-height: 32rem) {
  .dashboard { grid-template-columns: 4.25rem minmax(0, 30rem) 4.9rem; gap: 0.5rem; min-height: 5.75rem; padding-inline: var(--room-for-pedals, 0.5rem) }
  .pile { --sign-size: 2rem }
  .bans { min-height: 2.3em; font-size: 0.7rem }
  dd { font-size: 1rem }
  .gap { font-size: 0.85rem; line-height: 1 }
}
