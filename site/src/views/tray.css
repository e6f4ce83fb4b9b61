.tray { display: grid; gap: 0.6rem; padding-top: 0.6rem }

.numbers {
  display: grid;
  grid-template-columns: repeat(var(--per-row), minmax(0, 2.3rem));
  justify-content: center;
  gap: 0.3rem;
}

.tools, .aids { display: flex; flex-wrap: wrap; align-items: center; justify-content: center; gap: 0.4rem }
.tools label { margin-inline-start: 0.6rem; color: var(--dusk) }

.number-tile {
  padding: 0;
  height: 2.2rem;
  border: 1px solid transparent;
  border-radius: 6px;
  background: var(--paper);
  color: var(--pen);
  font-size: 1.15rem;
  font-style: italic;
  text-align: center;
  box-shadow: 0 2px 0 var(--crease);
  transition: translate 0.12s, background 0.2s;
}

.number-tile:enabled:hover { translate: 0 -2px }
.number-tile.placed { border-color: var(--rim); background: none; color: var(--dusk); box-shadow: none }
.number-tile.here { border-color: var(--gold); color: var(--gold) }
.number-tile:disabled { border-color: transparent; font-style: normal }

/* In a shorter window, it would leave no room for the sheet. */
@media (max-width: 60rem) and (min-height: 34rem) {
  .tray {
    position: sticky;
    bottom: 0;
    padding-bottom: 0.5rem;
    background: var(--desk);
  }
}

@media (max-width: 36rem) {
  .numbers { grid-template-columns: repeat(8, minmax(0, 2.3rem)) }

  /* These keep to one row, which leaves more of the window to the sheet. */
  .aids { flex-wrap: nowrap; gap: 0.5rem }
  .aids label { align-items: center; gap: 0.3rem; margin: 0; font-size: 0.85rem; line-height: 1 }
  .aids input { margin-block: 0 }
  .aids button { flex: none; padding-inline: 0.5rem; font-size: 0.85rem }
}
