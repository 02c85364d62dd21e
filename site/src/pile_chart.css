.pile-columns {
  position: absolute;
  inset: 69% 0 0;
  cursor: pointer;
  touch-action: manipulation;
  -webkit-tap-highlight-color: transparent;
}
