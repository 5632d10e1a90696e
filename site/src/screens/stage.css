.stage, .darkness { position: absolute; inset: 0; width: 100%; height: 100% }
.darkness { background: radial-gradient(ellipse at center, #0a0b1a00 45%, #0a0b1ad0); will-change: opacity }
