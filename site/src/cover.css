.twinkle { animation: twinkle 3s steps(6) infinite alternate }

@keyframes twinkle { to { opacity: 0.3 } }
