.board {
  display: block;
  width: 100%;
  max-height: max(22rem, 100dvh - 19.5rem);
  overflow: visible;
  user-select: none;
}

.heading {
  fill: var(--dusk);
  font-size: 14px;
  letter-spacing: 0.2em;
  text-anchor: middle;
  text-transform: uppercase;
}
