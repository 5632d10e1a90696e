main { position: fixed; inset: 0; display: flex; background: var(--night); outline: none }
.cockpit { display: flex; flex: 1; flex-direction: column; min-width: 0; min-height: 0 }
.windshield { position: relative; flex: 1; overflow: hidden; user-select: none; -webkit-user-select: none }

@media (orientation: portrait) { main { flex-direction: column } }
