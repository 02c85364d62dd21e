.scrubber { position: absolute; inset: 74% 0 0; cursor: ew-resize; touch-action: pan-y }

.rays { animation: burst 700ms cubic-bezier(0.2, 1.8, 0.5, 1) }

@keyframes burst { from { scale: 0.3; opacity: 0 } }
