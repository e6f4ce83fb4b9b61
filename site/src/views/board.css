.board {
  display: block;
  width: 100%;
  margin-block: auto;
  max-height: max(21rem, 100dvh - 21.8rem);
  overflow: visible;
  user-select: none;
}

.heading {
  fill: var(--dusk);
  font-size: 14px;
  letter-spacing: 0.2em;
  text-anchor: middle;
  text-transform: uppercase;
}

.square { cursor: pointer; outline: none }
.square:hover { filter: brightness(1.04) }

/* A panel that's scrolled to keeps clear of the spellbook and the tray, where those stick. */
@media (max-width: 60rem) { .square { scroll-margin-top: 8rem } }
@media (max-width: 60rem) and (min-height: 34rem) { .square { scroll-margin-bottom: 11rem } }
@media (max-width: 36rem) and (min-height: 34rem) { .square { scroll-margin-bottom: 16rem } }

.blotter { fill: #fffaf0 }
.typing { fill: var(--pen); font-size: 42px; font-style: italic; text-anchor: middle }

.frame { fill: none; stroke: var(--pen); pointer-events: none }
.cursor { stroke-width: 3; fill: #24499c12 }
.board:has(:focus-visible) .cursor { stroke-width: 4.5 }
.behind { stroke-width: 1.2; stroke-dasharray: 3 4 }
.slip { stroke: #d0342c; stroke-width: 2; stroke-dasharray: 7 3; fill: #e0342c2e }
.hinted { stroke: var(--magic); stroke-width: 1.5; fill: #2fe0c81c }

.thread { pointer-events: none; filter: drop-shadow(0 0 3px #7dffe9) }
.thread circle { fill: var(--magic); stroke: #e6fffa; stroke-width: 1.5 }
.thread path { fill: none; stroke: #06695f; stroke-width: 2.5; stroke-dasharray: 1; animation: sew 0.5s }

@keyframes sew { from { stroke-dashoffset: 1 } }
