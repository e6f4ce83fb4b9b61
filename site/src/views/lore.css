.lore { margin-top: 1.1rem; padding-inline: 0.2rem }
h2 { margin: 0; color: var(--gold); font-size: 1.25rem; font-weight: 500; letter-spacing: 0 }
h3 { margin: 0.5rem 0 0.15rem; font-size: 1rem; letter-spacing: 0 }
p { margin: 0; color: var(--dusk); font-size: 0.92rem; line-height: 1.35 }
.lead { max-width: 60rem; margin-top: 0.2rem; color: var(--candle); font-size: 1rem }

ul {
  display: grid;
  grid-template-columns: repeat(auto-fit, minmax(10rem, 1fr));
  gap: 1.2rem;
  margin: 1rem 0;
  padding: 0;
  list-style: none;
}

li { margin: 0 }
details { max-width: 32rem }

.picture { display: block; width: 100%; height: 6rem; padding: 0.6rem; border-radius: 12px; background: var(--desk); color: var(--print) }
.scrap { fill: var(--paper); stroke: var(--crease) }
.stitches { stroke: #bf6048; stroke-width: 2.5; stroke-dasharray: 6 5 }
.swoop { fill: none; stroke: var(--gold); stroke-width: 2; stroke-linecap: round; stroke-linejoin: round }
text { fill: var(--print); font-size: 22px; font-weight: 700; text-anchor: middle }
