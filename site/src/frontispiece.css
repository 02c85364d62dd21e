.spinning { animation: spin 700ms steps(4) infinite alternate }

@keyframes spin { to { scale: 1 0.1 } }
