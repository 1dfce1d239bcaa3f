.textures { position: absolute; width: 0; height: 0 }
.binding { fill: var(--dark) }
.border { fill: var(--light) }
.field { fill: var(--main) }
.motif { fill: var(--motif, var(--light)); fill-rule: evenodd }
