.highway-code { width: min(58rem, 100vw - 1rem); max-width: none }
header { display: flex; align-items: center; justify-content: space-between }
ol { margin: 1rem 0; padding-left: 1.25rem; line-height: 1.6 }
.named, .named span { display: flex; align-items: center; gap: 0.75rem; font-weight: 600 }
.highway-code :global(td) { white-space: normal }
