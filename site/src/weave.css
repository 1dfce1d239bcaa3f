.frame { fill: #7a5a3c }
.pane { fill: #17111a }
.pane.level { fill: #2e2433 }
.pane.bump { fill: #6d1a1f }

.braid path { fill: none }
.shadow { stroke: rgb(0 0 0 / 0.5); stroke-width: 19 }
.edging { stroke: var(--light); stroke-width: 14 }
.cord { stroke: var(--main); stroke-width: 11 }
.stitch { stroke: var(--motif, var(--light)); stroke-width: 2.2; stroke-dasharray: 4 4 }

.knot { filter: drop-shadow(0 3px 3px rgb(0 0 0 / 0.7)) }
.knot circle { fill: var(--main); stroke: var(--light); stroke-width: 3.5 }
.knot path { fill: var(--motif, var(--light)); fill-rule: evenodd }
.needed { fill: none; stroke: #a8998b; stroke-width: 3; stroke-dasharray: 7.54 5.03 }

.excess rect { fill: #c81e1e; stroke: #fff; stroke-width: 2 }
.excess text { fill: #fff; font: 700 17px var(--font-sans); text-anchor: middle }
