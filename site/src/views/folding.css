.stage {
  display: grid;
  flex: 1;
  place-items: center;
  min-height: 17rem;
  container-type: size;
  outline: none;
}

@media (max-width: 60rem) {
  .stage { min-height: 23rem }
}

/* A panel is 3em by 4em, so the font's size is the scale of the whole packet. */
.packet {
  position: relative;
  width: calc(var(--columns) * 3em);
  height: calc(var(--rows) * 4em);
  font-size: min((100cqw - 5rem) / var(--columns) / 3, (100cqh - 5rem) / var(--rows) / 4, 2.6rem);
  transition: font-size 0.35s;
  user-select: none;
}

.still, .moving, .flap { position: absolute; inset: 0 }
.still, .moving { perspective: 42em }
.flap { transform-style: preserve-3d }

/* The shadows are the edges of the layers underneath, so a thicker pile looks thicker. */
.tile {
  --depth: calc((var(--layers) - 1) * 0.017em + 0.02em);
  position: absolute;
  top: calc(var(--row) * 4em);
  left: calc(var(--column) * 3em);
  width: 3em;
  height: 4em;
  max-width: none;
  backface-visibility: hidden;
  box-shadow:
    calc(var(--depth) * 0.33) calc(var(--depth) * 0.33) 0 #b89c69,
    calc(var(--depth) * 0.66) calc(var(--depth) * 0.66) 0 #e6d4ac,
    var(--depth) var(--depth) 0 #9c8050;
}

/* A tile may lie on its head, where the little upright number would only mislead. */
.tile :global(.gloss), .tile :global(.pencil-gloss) { display: none }
.glow { stroke: var(--magic); stroke-width: 3.5; fill: #2fe0c82e }

/* Each move sets the line that it turns about, which way, and how the packet slides to stay centered. */
[data-move="left"], [data-move="right"] { --axis: 0, 1, 0; --hinge: calc(var(--crease-at) * 3em) 50% }
[data-move="top"], [data-move="bottom"] { --axis: 1, 0, 0; --hinge: 50% calc(var(--crease-at) * 4em) }
[data-move="over"] { --axis: 0, 1, 0; --hinge: 50% 50%; --sign: 1; --slide: 0 0 }
[data-move="left"] { --sign: 1; --slide: calc(var(--crease-at) * -1.5em) 0 }
[data-move="right"] { --sign: -1; --slide: calc((var(--columns) - var(--crease-at)) * 1.5em) 0 }
[data-move="top"] { --sign: -1; --slide: 0 calc(var(--crease-at) * -2em) }
[data-move="bottom"] { --sign: 1; --slide: 0 calc((var(--rows) - var(--crease-at)) * 2em) }

.flap { transform-origin: var(--hinge) }
.underside { transform: rotate3d(var(--axis), 180deg) }
.still .flap { animation: lift 0.2s forwards; pointer-events: none }
.moving { animation: slide 0.65s ease-in-out forwards }
.moving .flap { animation: swing 0.65s ease-in-out forwards }
.reversed, .reversed .flap { animation-direction: reverse }

@keyframes lift {
  from { transform: rotate3d(var(--axis), 0deg) }
  to { transform: rotate3d(var(--axis), calc(var(--sign) * 28deg)) }
}

@keyframes swing {
  from { transform: rotate3d(var(--axis), 0deg) }
  to { transform: rotate3d(var(--axis), calc(var(--sign) * 180deg)) }
}

@keyframes slide { to { translate: var(--slide) } }

.arrow {
  position: absolute;
  display: flex;
  align-items: center;
  justify-content: center;
  width: 2.1rem;
  height: 2.1rem;
  margin: -1.05rem;
  padding: 0;
  min-height: 0;
  border: 1px solid var(--dusk);
  border-radius: 5px;
  background: var(--night);
  font-size: inherit;
}

.arrow svg { width: 1.7rem; height: 1.7rem; margin: 0 }
.part { fill: #4a3a5e; stroke: var(--night); stroke-width: 0.5 }
.lifted { fill: var(--gold) }
.pointer { fill: none; stroke: var(--candle); stroke-width: 2; stroke-linecap: round; stroke-linejoin: round }
.arrow:hover { border-color: var(--gold); box-shadow: 0 0 0 2px var(--gold) }
.arrow[data-move="left"] { top: -1.35rem; left: calc(var(--crease-at) * 3em) }
.arrow[data-move="right"] { top: calc(100% + 1.45rem); left: calc(var(--crease-at) * 3em) }
.arrow[data-move="top"] { top: calc(var(--crease-at) * 4em); left: calc(100% + 1.45rem) }
.arrow[data-move="bottom"] { top: calc(var(--crease-at) * 4em); left: -1.35rem }
