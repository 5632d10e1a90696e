/* If the browser took a finger that drags over the road for a scroll, it would hide all the others. */
main { position: fixed; inset: 0; display: flex; background: var(--night); outline: none; touch-action: pinch-zoom }
.cockpit { display: flex; flex: 1; flex-direction: column; min-width: 0; min-height: 0 }
.windshield { position: relative; flex: 1; overflow: hidden; user-select: none; -webkit-user-select: none }

@media (orientation: portrait) { main { flex-direction: column } }

/* The overlay and the notices both go by these sizes.

   The car moves in a circle round the middle of the stage, and a notice has to keep out of that. In
   a tall window or a wide one, there's room under the buttons. */
main {
  --map-width: clamp(7rem, 17vw, 15rem);
  --after-buttons: 10.4rem;
  --before-map: calc(var(--map-width) + 1.15rem);
  --notice-inset: 3.1rem auto auto 0.75rem;
  --notice-width: min(14rem, 100vw - 0.75rem - var(--before-map));
  --notice-font-size: 0.75rem;
}

@media (min-width: 58.01rem) and (min-height: 38.01rem) {
  main { --notice-width: 17rem; --notice-font-size: 0.9rem }
}

/* A squarish window only has room between the buttons and the map. */
@media (min-aspect-ratio: 5/7) and (max-aspect-ratio: 3/2) and (min-height: 32.01rem) {
  main {
    --notice-inset: 0.4rem auto auto var(--after-buttons);
    --notice-width: min(17rem, 100vw - var(--after-buttons) - var(--before-map));
  }
}

/* On a phone that's held sideways, a wider notice would hide the road. */
@media (max-height: 32rem) and (min-width: 35rem) {
  main { --notice-width: 9rem }
}
