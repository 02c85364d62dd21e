form { display: flex; flex-flow: row wrap; gap: 0.5rem }
form > * { font-size: 1rem }
input { width: 6.5rem }
small { min-height: 1.5em }
