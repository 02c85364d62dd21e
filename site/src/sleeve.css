.smear { position: absolute; inset: 0 }
svg.sheet { animation: none }

.stitch { stroke: #b5473f; stroke-width: 5 }
.wool { stroke: #69201f; stroke-width: 4 }
.shadow { fill: #0005; stroke: none }
.fingers { fill: #e2ad8b; stroke: #b27c5c; stroke-width: 2.5 }
.dust { stroke: #f3efe459; stroke-width: 16 }
