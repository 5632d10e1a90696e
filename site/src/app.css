main { position: fixed; inset: 0; display: flex; flex-direction: column; background: var(--night); outline: none }
.windshield { position: relative; flex: 1; overflow: hidden; user-select: none; -webkit-user-select: none }
