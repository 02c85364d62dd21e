.scrubber { position: absolute; inset: 74% 0 0; cursor: ew-resize; touch-action: pan-y }
