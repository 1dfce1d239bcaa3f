.walls { stroke: #57424e; stroke-width: 2 }
.skirting { fill: #cdbb9c }
.subfloor { fill: #2b1a10 }
.shade { fill: #140a14 }
.unrolling { clip-path: url(#unrolled) }
.sides { filter: drop-shadow(0 0 4px rgb(0 0 0 / 0.7)) }
.sides path { fill: var(--dark) }

.gauge rect { fill: rgb(24 14 20 / 0.82) }
.gauge circle { fill: var(--main); stroke: #fff8ea; stroke-width: 1.2 }
.gauge .missing { fill: none; stroke: #d9c8ad; stroke-width: 1.6 }
.gauge text { fill: #fff; font: 700 17px var(--font-sans); text-anchor: middle }
.bump .gauge rect { fill: #c81e1e; stroke: #fff; stroke-width: 2 }

@media (width < 820px), (height < 560px) {
  .gauge { scale: 1.2 }
}

.gauge { transition: opacity 500ms }
:global(.won) .gauge { opacity: 0; transition-delay: 500ms }
