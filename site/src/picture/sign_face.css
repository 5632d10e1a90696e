.face { fill: currentColor; color: #17171f }
.face text { font-family: Helvetica, Arial, sans-serif; font-weight: 700; text-anchor: middle }
.red .plate { fill: #fffdf6; stroke: var(--sign-red); stroke-width: 12 }
.white .plate { fill: #fffdf6; stroke: #17171f; stroke-width: 3 }
.blue { color: white }
.blue .plate { fill: var(--sign-blue); stroke: white; stroke-width: 5 }
.little-blue { fill: var(--sign-blue) }
.outlined { stroke: #fffdf6; stroke-width: 10; stroke-linejoin: round; paint-order: stroke }
.slash { stroke: var(--sign-red); stroke-width: 7 }
.stripes { stroke: currentColor; stroke-width: 3.5 }
.skids { fill: none; stroke: currentColor; stroke-width: 4.5; stroke-linecap: round }
.sign-icon { width: var(--sign-size, 2.5rem); height: var(--sign-size, 2.5rem); max-width: none; flex: none }
