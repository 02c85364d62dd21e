.curve { stroke-width: 5; stroke-dasharray: 1 2; animation: chalk-in 1.4s ease-out }

@keyframes chalk-in { from { stroke-dashoffset: 1 } }
