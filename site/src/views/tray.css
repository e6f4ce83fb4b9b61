.tray { display: grid; gap: 0.6rem; padding-top: 0.6rem }

.numbers, .tools {
  display: flex;
  flex-wrap: wrap;
  align-items: center;
  justify-content: center;
  gap: 0.3rem;
}

.numbers { max-width: 42rem; margin-inline: auto }
.tools { gap: 0.4rem }
.tools label { margin-inline-start: 0.6rem; color: var(--dusk) }

.number-tile {
  width: 2.3rem;
  height: 2.2rem;
  border: 1px solid transparent;
  border-radius: 6px;
  background: var(--paper);
  color: var(--pen);
  font-size: 1.15rem;
  font-style: italic;
  text-align: center;
  box-shadow: 0 2px 0 var(--crease);
  transition: translate 0.12s, background 0.2s;
}

.number-tile:enabled:hover { translate: 0 -2px }
.number-tile.placed { border-color: var(--rim); background: none; color: var(--dusk); box-shadow: none }
.number-tile.here { border-color: var(--gold); color: var(--gold) }
.number-tile:disabled { border-color: transparent; font-style: normal }

@media (max-width: 60rem) {
  .tray {
    position: sticky;
    bottom: 0;
    padding-bottom: 0.5rem;
    background: var(--desk);
  }
}
