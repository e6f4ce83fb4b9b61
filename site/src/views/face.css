.paper { fill: var(--paper); stroke: var(--crease); stroke-width: 0.6 }
.paper.back { fill: var(--paper-back) }
.shade { fill: var(--shade, url(#creased)) }
.stitches { stroke: #bf6048; stroke-width: 2.6; stroke-dasharray: 8 7.7 }
.letter { fill: #7d6843; font-size: 12px; text-anchor: middle }

.ink {
  color: var(--pen);
  transform-origin: 45px 60px;
  transition: rotate 0.3s;
}

.ink.upside-down { rotate: 180deg }
.printed { color: var(--print) }
.hat { fill: currentColor }
.numeral path { stroke: currentColor; stroke-width: 2; stroke-linecap: round }
.page { fill: currentColor; font-size: 42px; font-style: italic; text-anchor: middle }
.printed .page { font-style: normal; font-weight: 700 }
.gloss { fill: #5d4a2b; font-size: 15px; text-anchor: middle }

/* Pencil is smaller and plainer than ink, with a dashed ring and a hollow hat. */
.pencil text, .pencil-gloss { fill: var(--graphite); font-family: system-ui, sans-serif; text-anchor: middle }
.pencil text { font-size: 30px }
.pencil-gloss { font-size: 13px }
.pencil circle, .pencil .hat { fill: none; stroke: var(--graphite); stroke-width: 1.2 }
.pencil circle { stroke-dasharray: 4 4 }

.wax { color: #fff6e0 }
.wax circle { stroke-width: 3; stroke-dasharray: 0.1 5.9; stroke-linecap: round }

@media screen and (max-width: 36rem) {
  .letter { fill: #6a5633; font-size: 18px }
}

/* Paper would get only the first frame, in which the number can't be seen. */
@media screen {
  .numeral { animation: soak-in 0.3s }
}

@keyframes soak-in { from { opacity: 0 } }
