text { fill: var(--print); font-family: var(--serif); text-anchor: middle }
.stock { fill: var(--paper) }
.grand { fill: var(--leather); font-size: 30px; font-weight: 700 }
.title { fill: var(--rubric); font-size: 14px; font-weight: 700 }
.small { font-size: 10.5px; font-style: italic }
.folio { font-size: 17px; font-weight: 700 }
.rule { fill: none; stroke: #a9812f; stroke-width: 0.9 }
.border { fill: none; stroke: var(--leather); stroke-width: 2 }
.beads { fill: none; stroke: var(--leather); stroke-width: 2.6; stroke-dasharray: 0 8.508; stroke-linecap: round }
.medal { fill: var(--paper); stroke: var(--leather); stroke-width: 1 }
.emblem { color: #3d2f6b; stroke-width: 1.4 }
.twinkle { fill: #c2962f }
