.menu {
  display: grid;
  align-content: safe center;
  gap: 1.1rem;
  flex: 0 0 min(29rem, 50%);
  padding: 1.25rem 1.75rem;
  overflow-y: auto;
  border-right: 2px solid var(--edge);
  background: var(--panel);
}

header { display: flex; align-items: center; gap: 1.1rem }
.logo { --sign-size: 6.25rem; display: flex; border-radius: 50%; box-shadow: 0 0 3rem #ffd77255; rotate: -8deg }
h1 { margin: 0; font-size: 2.1rem; font-weight: 900; line-height: 1.02; text-transform: uppercase }
.pitch { margin: 0; color: var(--dim); font-size: 1rem; line-height: 1.45 }
.pitch strong { color: var(--beam) }
.actions { display: grid; grid-template: 3rem / 3fr 2fr; gap: 0.6rem }
.actions :global(> button) { height: 100%; font-size: 1rem; font-weight: 700 }

.routes { display: grid; grid-template-columns: 1fr 1fr; gap: 0.6rem; margin: 0; padding: 0; list-style: none }
.routes li { margin: 0 }

.routes button {
  display: block;
  width: 100%;
  padding: 0.6rem 0.75rem;
  border: 1px solid var(--edge);
  border-radius: 0.7rem;
  background: var(--night);
  text-align: left;
}

.routes button:hover { border-color: var(--beam) }
.best { display: block; color: var(--dim) }
.stars { color: var(--beam) }
.map { display: block; height: clamp(2.75rem, 8vh, 5.5rem); margin-bottom: 0.35rem }

@media (max-width: 58rem) {
  .logo { --sign-size: 4.5rem }
  h1 { font-size: 1.6rem }
}

@media (orientation: portrait) {
  .menu { order: 1; flex-basis: 56%; padding: 1rem; border-right: 0; border-top: 2px solid var(--edge) }
}
