/* A shut book is moved to the middle, which puts its empty half past the edge. */
.reader { display: flex; flex: 1; flex-direction: column; gap: 0.5rem; overflow-x: clip }
.lectern { display: grid; flex: 1; place-items: center; min-height: 17rem; container-type: size; perspective: 90rem }

/* Its own box lies in front of the right-hand leaves, so it has to let clicks through to them. */
.book {
  position: relative;
  width: min(96cqw, 132cqh);
  aspect-ratio: 3 / 2;
  transform-style: preserve-3d;
  transition: translate 0.7s;
  animation: arrive 0.7s;
  pointer-events: none;
}

.at-front { translate: -25% 0 }
.at-back { translate: 25% 0 }

/* Each leaf lies a little below the one before, which keeps the pile in order on both sides. */
.leaf {
  position: absolute;
  inset: 0 0 0 50%;
  transform: rotateY(0deg) translateZ(calc(var(--leaf) * -0.4px));
  transform-origin: 0 50%;
  transform-style: preserve-3d;
  transition: transform 0.7s ease-in-out;
  pointer-events: auto;
  cursor: pointer;
  user-select: none;
}

.leaf.turned { transform: rotateY(-180deg) translateZ(calc(var(--leaf) * -0.4px)) }
.recto, .verso { position: absolute; inset: 0; overflow: hidden; border-radius: 0 6px 6px 0; backface-visibility: hidden }
.verso { border-radius: 6px 0 0 6px; transform: rotateY(180deg); --gutter: to left }
.leaf svg { display: block; width: 100%; height: 100% }

.recto::after, .verso::after {
  content: "";
  position: absolute;
  inset: 0;
  background: linear-gradient(var(--gutter, to right), #5a381455, #5a381411 7%, transparent 20%);
}

.pager { justify-content: center }
.pager span { min-width: 9rem; color: var(--dusk); text-align: center }

@keyframes arrive { from { scale: 0.4 } }
