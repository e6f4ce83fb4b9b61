.forme { display: block; overflow: visible }
.crease { stroke: var(--crease); stroke-width: 0.4; stroke-dasharray: 2 2 }
.outline { fill: none; stroke: var(--print); stroke-width: 0.4 }

.proofs { display: flex; flex: 1; align-items: center; justify-content: center; gap: 1rem; outline: none }
.proofs figure { display: block; flex: 0 1 auto; min-width: 0; margin: 0 }
.proofs .forme { width: calc(max(19rem, 100dvh - 23rem) * var(--shape)); max-width: 100% }

figcaption {
  margin: 0 0 0.2rem;
  color: var(--dusk);
  font-size: 0.85rem;
  letter-spacing: 0.2em;
  text-align: center;
  text-transform: uppercase;
}

.directions { margin: 0.8rem auto 0; padding-inline-start: 1.4em; font-size: 0.92rem; line-height: 1.35 }
.directions li { margin: 0 }
.printout { display: none }

/* The two sides are the same size, centered, and as far from the top, so they line up on A4 and on
   Letter when the paper is turned on its long edge. */
@media print {
  .printout { display: block; --paper: #fff; --paper-back: #fff; --shade: none; color: #000 }
  .printout section { margin: 0; padding: 1mm 0 0; border: 0; break-inside: avoid }
  .printout .front { break-after: page }
  .printout .forme { width: min(184mm, 228mm * var(--shape)); margin-inline: auto }
  .directions { width: fit-content; margin-top: 4mm; font-size: 9.5pt }

  /* The back has an empty header as high as the front's. A sextodecimo's panels are just over 40 mm
     wide, which leaves room on Letter for eight lines of words under each side. */
  .puzzle header { height: 8mm }
  .puzzle h1 { margin: 0; color: inherit; font-size: 14pt; font-weight: 400; line-height: 1.2; letter-spacing: 0; text-align: center }
  .printout .puzzle .forme { width: min(184mm, 215mm * var(--shape)) }
  .words { margin: 2.5mm 0 0; padding: 0; font-size: 9.5pt; line-height: 1.2; list-style: none }
  .words li { margin: 0 }
}
