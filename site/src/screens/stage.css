.stage, .darkness { position: absolute; inset: 0; width: 100%; height: 100% }
.stage { background: #24234a }

/* A replay's controls shorten the stage. Unless the window is wide, the car's circle would then
   reach the notices and the pedals, so the picture is fitted between those, and overflows. */
@media (max-aspect-ratio: 3/2) {
  .stage.replayed {
    top: calc(var(--transport-height) - 0.5rem);
    height: calc(100% - var(--transport-height) - 1rem);
    overflow: visible;
  }
}

.darkness { background: radial-gradient(ellipse at center, #0a0b1a00 45%, #0a0b1ad0); will-change: opacity }
.skids { fill: none; stroke: #0c0d1f; stroke-width: 0.45; stroke-linecap: round }

.police-lights {
  position: absolute;
  inset: 0;
  background: linear-gradient(90deg, #ff243899, #0000 30% 70%, #2470ff99);
  opacity: 0;
  animation: flash 0.9s ease-out;
}

@keyframes flash { 10% { opacity: 1 } }
