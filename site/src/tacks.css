.tack { filter: drop-shadow(2px 3px 2px rgb(0 0 0 / 0.8)) }
.shank { fill: #f2f0ea; stroke: #2a1c10; stroke-width: 1.5; stroke-linejoin: round }
.brass { fill: #ffd673; stroke: #2a1c10; stroke-width: 1.5 }
.enamel { fill: var(--main); stroke: #8c5a0a; stroke-width: 1.5 }
.motif { fill: var(--motif, var(--light)); fill-rule: evenodd }

@media (width < 820px), (height < 560px) {
  .tack { scale: 1.2 }
}
