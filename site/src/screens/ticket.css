.ticket {
  display: flex;
  flex-direction: column;
  gap: 0.75rem;
  width: min(39rem, 100vw - 1rem);
  max-width: none;
  max-height: calc(100dvh - 1.5rem);
  padding: 0.25rem;
  border: 0;
  background: none;
  box-shadow: none;
  overflow: hidden;
}

.ticket::backdrop { background: #05060fe0 }

/* The mask punches a row of holes along the top and the bottom, where the ticket was torn off. */
article {
  --ink: #2a2438;
  --red-ink: #b81d2b;
  --rule: 2px dashed #2a243850;
  padding: 1.75rem clamp(1rem, 4vw, 2rem);
  overflow-y: auto;
  background: #fbf0cf;
  color: var(--ink);
  font-family: var(--typewriter);
  mask: radial-gradient(circle at 50% 0, #0000 5px, #000 6px) top / 18px 51% repeat-x,
    radial-gradient(circle at 50% 100%, #0000 5px, #000 6px) bottom / 18px 51% repeat-x;
  animation: print 0.5s ease-out;
}

article :is(p, h2, h3, ol, li, dl, dd, figure) { margin: 0; font-family: inherit }
header, .acquittal, .rating { text-align: center }
header { padding-bottom: 1rem; font-size: 0.8rem }
h2 { font-size: 1.8rem; letter-spacing: 0.1em; text-transform: uppercase }
.exhibit, .acquittal, .sums, .rating { padding: 0.9rem 0; border-top: var(--rule) }

.exhibit { display: grid; grid-template-columns: 13rem 1fr; align-items: start; gap: 1.1rem }
figure { display: grid; padding: 0.4rem; background: white; box-shadow: 0 2px 6px #0005; rotate: -1.5deg }
.exhibit:nth-of-type(2n) figure { rotate: 1.2deg }
figcaption { margin-top: 0.3rem; color: inherit; font-size: 0.72rem; text-align: center }
h3 { padding-bottom: 0.3rem; color: var(--red-ink); text-transform: uppercase }
.exhibit button { margin-top: 0.5rem; border: 2px solid; background: none; color: inherit; font-family: inherit; font-weight: 700 }
.exhibit button:hover { background: #2a243818 }
.since { font-size: 0.85rem; font-weight: 700 }
ol { padding: 0; font-size: 0.85rem }
small { color: #655c70; white-space: nowrap }
li, .sums div { display: flex; justify-content: space-between; gap: 0.75rem; line-height: 1.7 }
.sums { display: block }
dt, dd { color: inherit; font: inherit }
dd { white-space: nowrap }
.sum { font-size: 1.15rem; font-weight: 700 }

article .stamp {
  width: fit-content;
  margin: 1.25rem auto 1.75rem;
  padding: 0.3rem 0.9rem;
  border: 5px double;
  border-radius: 0.5rem;
  color: #14714a;
  font-size: 1.4rem;
  font-weight: 700;
  text-transform: uppercase;
  rotate: -5deg;
}

.rating { display: flex; flex-wrap: wrap; justify-content: center; align-items: center; gap: 0 1rem }
.final { font-size: 1.8rem; font-weight: 700 }
.new-best { padding: 0 0.4rem; border: 2px solid; color: var(--red-ink); font-weight: 700; text-transform: uppercase; rotate: -6deg }
.remark { padding-bottom: 0.4rem; color: var(--red-ink); font-size: 0.8rem; text-align: center }
.targets, .race { width: 100%; font-size: 0.8rem }
.race span { white-space: nowrap }
.stars { color: #b87700; font-size: 2.75rem; line-height: 1.1 }
footer { display: flex; flex-wrap: wrap; justify-content: center; gap: 0.5rem; margin: 0 }
.first-second button { opacity: 0.4; pointer-events: none }

@keyframes print { from { translate: 0 -100% } }

/* A phone that's held sideways is wider than this, and too short for a photograph of its full width. */
@media (max-width: 35rem) { .exhibit { grid-template-columns: 1fr } }

/* A small window has to show the sums as well as the buttons. */
@media (max-width: 30rem), (max-height: 44rem) {
  article { padding-block: 0.9rem }
  header { padding-bottom: 0.4rem; font-size: 0.65rem; line-height: 1.3 }
  h2 { font-size: 1.2rem; line-height: 1.3 }
  .rating, .sums { padding: 0.4rem 0 }
  .stars { font-size: 1.8rem }
  .final { font-size: 1.3rem }
  .targets, .race { font-size: 0.7rem }
  .sums div { font-size: 0.75rem; line-height: 1.5 }
  .sums .sum { font-size: 0.95rem }
  footer button { padding-inline: 0.6rem; font-size: 0.85rem }
}

/* On a phone that's held sideways, the rating and the sums stand side by side. */
@media (max-height: 26rem) and (min-width: 35rem) {
  .ticket { gap: 0.4rem; max-height: calc(100dvh - 0.5rem) }
  article { display: grid; grid-template-columns: 2fr 3fr; column-gap: 1rem }
  article :global(> :not(.rating, .sums)) { grid-column: 1 / -1 }
}
