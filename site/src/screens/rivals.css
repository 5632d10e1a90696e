/* The car starts halfway down the stage, so this begins below that, and ends above the pedals. */
.rivals {
  position: absolute;
  inset: 60% 0.75rem auto;
  display: grid;
  gap: 0.4rem;
  width: fit-content;
  margin-inline: auto;
  padding: 0.5rem;
  border: 1px solid var(--edge);
  border-radius: 0.8rem;
  background: #0d0e20e8;
}
