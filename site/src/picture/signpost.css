.signpost { color: #6dffb8; opacity: 0.8 }
.signpost.red { color: #ff3b47 }
.signpost.blue { color: #58b0ff }
.signpost.lit { opacity: 1 }
.glare { opacity: 0; transition: opacity 0.15s }
.lit .glare { opacity: 1 }
.ring, .burst { fill: none; stroke: currentColor; stroke-width: 16 }
.burst { opacity: 0; animation: burst 0.5s ease-out }
.tag rect { fill: var(--beam) }
.tag text { fill: #17171f; font: 800 28px Helvetica, Arial, sans-serif; text-anchor: middle }
.excuse { fill: #6dffb8; font: italic 700 42px Helvetica, Arial, sans-serif; text-anchor: middle; animation: pop 0.2s ease-out }

@keyframes pop { from { scale: 0.3 } }

@keyframes burst {
  from { opacity: 1 }
  to { scale: 2.6 }
}
