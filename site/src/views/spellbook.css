.spellbook { display: flex; align-items: center; gap: 0.9rem; grid-column: 1 / -1 }
.portrait { flex: none; width: 4.2rem; overflow: visible }

.bubble {
  position: relative;
  display: flex;
  flex: 1;
  align-items: center;
  gap: 0.4rem 0.6rem;
  min-height: 3.8rem;
  padding: 0.4rem 0.7rem 0.4rem 1rem;
  border-radius: 14px;
  background: #372848;
}

.bubble::before {
  content: "";
  position: absolute;
  top: calc(50% - 0.45rem);
  left: -0.4rem;
  width: 0.9rem;
  height: 0.9rem;
  rotate: 45deg;
  background: inherit;
}

p { flex: 1; margin: 0; font-size: 1.08rem; line-height: 1.3 }

.body { transform-origin: 40px 76px }
.cover { fill: var(--leather) }
.spine { fill: #571f39 }
.pages { fill: var(--paper-back) }
.ribbon { fill: #3fb8a9 }
.gilt { fill: none; stroke: var(--gold); stroke-width: 2.2; stroke-linecap: round; stroke-linejoin: round }
.eye { fill: #fffaf0 }
.pupil { fill: var(--night) }
.sweat { fill: #9fd8ff }
.alarmed .mouth, .delighted .mouth { fill: #2c0f1d }

@media (prefers-reduced-motion: no-preference) {
  .fretful .pupil { animation: glance 6s infinite }
  .alarmed .body { animation: tremble 0.12s 6 }
  .delighted .body { animation: hop 0.5s 4 }
}

@keyframes glance {
  0%, 40%, 90%, 100% { translate: 2px 0 }
  45%, 60% { translate: -4px 0 }
  65%, 85% { translate: 4px 2px }
}

@keyframes tremble { 25% { rotate: -4deg } 75% { rotate: 4deg } }
@keyframes hop { 40% { translate: 0 -8px; rotate: -5deg } }

@media (max-width: 60rem) {
  .spellbook { position: sticky; top: 0; z-index: 2; gap: 0.6rem; padding-block: 0.3rem; background: var(--night) }
  .portrait { width: 2.8rem }
  .bubble { min-height: 5.2rem; padding: 0.3rem 0.5rem 0.3rem 0.7rem }
  p { font-size: 0.9rem; line-height: 1.2 }
  button { flex-direction: column; gap: 0.1rem; width: 3.9rem; height: auto; padding: 0.4rem 0; font-size: 0.8rem }
  button :global(svg) { margin: 0 }
}
