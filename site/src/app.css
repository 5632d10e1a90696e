/* If the browser took a finger that drags over the road for a scroll, it would hide all the others. */
main { position: fixed; inset: 0; display: flex; background: var(--night); outline: none; touch-action: pinch-zoom }
.cockpit { display: flex; flex: 1; flex-direction: column; min-width: 0; min-height: 0 }
.windshield { position: relative; flex: 1; overflow: hidden; user-select: none; -webkit-user-select: none }

@media (orientation: portrait) { main { flex-direction: column } }
