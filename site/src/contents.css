nav { display: flex; justify-content: center; gap: 4%; height: 2.5rem }

a {
  display: grid;
  align-content: center;
  justify-items: center;
  gap: 1px;
  color: var(--faded);
  font-size: min(0.9rem, 4.5svh);
  font-style: italic;
  text-decoration: none;
  white-space: nowrap;
}

a::before {
  content: "";
  width: 2.6rem;
  height: 5px;
  margin-top: 0.5rem;
  border-radius: 2px 4px 3px 1px;
  background: var(--stick, var(--otto));
  opacity: 0.3;
  transition: opacity 200ms, rotate 200ms;
}

a:nth-child(1) { --stick: var(--copper) }
a:nth-child(2) { --stick: var(--silver) }
a:nth-child(3) { --stick: var(--gold) }

a:hover, a[aria-current] { color: var(--chalk) }
a:hover::before, a[aria-current]::before { opacity: 1; rotate: -5deg }
