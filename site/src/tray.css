.whose { display: flex; flex-wrap: wrap; justify-content: space-between; align-items: center; gap: 0.25rem 0.5rem }

.when {
  display: grid;
  grid-template-columns: 4.2em 1fr;
  align-items: center;
  font-size: 1.2em;
  font-style: italic;
  white-space: nowrap;
}

.when input { width: 100%; min-height: 2rem }

.hands { display: grid; grid-template-columns: 1fr 1fr; gap: 5% }
.hands > div { display: grid; grid-template-columns: repeat(3, minmax(0, 1fr)); gap: 0.7rem 0.35rem }

.owner {
  grid-column: 1 / -1;
  border-bottom: 1px solid;
  font-size: 0.7em;
  letter-spacing: 0.16em;
  text-align: center;
  text-transform: uppercase;
}

.coin { display: grid; grid-template-columns: 100%; justify-items: center; gap: 0.3rem; perspective: 20rem; cursor: pointer }
.coin small { color: inherit; font-size: 0.9rem; font-style: italic }
.coin.copper { --metal: var(--copper) }
.coin.silver { --metal: var(--silver) }
.coin.gold { --metal: var(--gold) }

.disc {
  --shade: color-mix(in srgb, var(--metal), #000 35%);
  display: grid;
  place-content: center;
  width: min(100%, 3.5rem);
  aspect-ratio: 1;
  border-radius: 50%;
  background: radial-gradient(circle at 32% 26%, #fff9, #fff0 45%), linear-gradient(150deg, var(--metal) 40%, var(--shade));
  box-shadow: inset 0 0 0 3px var(--metal), inset 0 0 0 4px var(--shade), 0 2px 0 var(--shade);
  color: #2a1d10;
  font-size: 1.5rem;
  font-weight: 700;
  transition: translate 150ms;
}

.pointed-at .disc { outline: 2px dashed var(--goodnight); outline-offset: 3px }
.coin:hover .disc { translate: 0 -3px }

.coin[aria-pressed="true"] .disc {
  outline: 2px solid var(--chalk);
  outline-offset: 3px;
  animation: turn 600ms ease-out;
}

.verdict { min-height: 4.5em; scroll-margin-top: var(--covered) }
.hint { font-size: 0.9em; font-style: italic }

.row button, .whose button { font-size: 1rem }

@keyframes turn {
  from { transform: rotateX(540deg) }
  50% { translate: 0 -1.2rem }
}
