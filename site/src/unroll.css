.opening { transform-box: fill-box; transform-origin: left; animation: open 420ms ease-in-out }
.roll { opacity: 0; animation: roll 420ms ease-in-out }
.back { fill: var(--main) }

@keyframes open { from { scale: 0 1 } }
@keyframes roll { from { opacity: 1; translate: 0 } to { opacity: 1; translate: 100% } }
