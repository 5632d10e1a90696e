/* app.css says where the notices go, and how large they are. The toasts widget names each .toast. */
.notices { --toasts-inset: var(--notice-inset); max-width: var(--notice-width); pointer-events: none }

.notices :global(.toast) {
  margin: 0 0 0.4rem;
  padding: 0.3em 0.5em;
  border-color: var(--sign-red);
  font-size: var(--notice-font-size);
  font-weight: 700;
  line-height: 1.15;
  white-space: pre-line;
  pointer-events: none;
}

/* A notice only has a button so that it can be withdrawn. */
.notices :global(.toast :is(button, kbd)) { display: none }

/* The newest comes first. Only a wide window has room for more, down the side of the stage. */
.notices :global(.toast:nth-child(n + 4)) { display: none }

@media (max-aspect-ratio: 3/2), (max-height: 32rem) {
  .notices :global(.toast:nth-child(n + 2)) { display: none }
}
