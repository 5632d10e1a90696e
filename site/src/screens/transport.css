.transport {
  display: flex;
  flex: none;
  justify-content: space-between;
  align-items: center;
  gap: 0 0.6rem;
  height: var(--transport-height);
  padding: 0 0.5rem;
  border-top: 1px solid var(--edge);
  background: var(--panel);
  user-select: none;
  -webkit-user-select: none;
}

.keys { display: flex; gap: 0.25rem }

/* Quick taps on a step button mustn't zoom the page. */
button { min-width: 2.25rem; min-height: 2.25rem; height: 2.25rem; touch-action: manipulation }
.icon { width: 2.25rem }
.segmented button { min-height: 2rem; height: 2rem; padding: 0 }
