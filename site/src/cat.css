.cat { filter: drop-shadow(0 4px 4px rgb(0 0 0 / 0.6)); animation: arrive 500ms 600ms backwards ease-out }
.body, .fur { fill: #45424d; stroke: #211f26; stroke-width: 1.5 }
.body { animation: breathe 3.2s infinite ease-in-out }
.stripes { fill: none; stroke: #2c2a32; stroke-width: 4; stroke-linecap: round }
.tail { fill: none; stroke: #5a5663; stroke-width: 11; stroke-linecap: round }
.face { fill: none; stroke: #f3e8d6; stroke-width: 1.8; stroke-linecap: round }
.pink { fill: #f0a0a0 }
.snore { fill: #fff; font: italic 700 20px var(--font-heading); opacity: 0; animation: snore 3.2s 1s infinite }
.late { animation-delay: 2.6s }

@keyframes arrive { from { opacity: 0; translate: 0 -40px; scale: 1.25 } }
@keyframes breathe { 50% { scale: 1.02 1.05 } }
@keyframes snore { 25% { opacity: 1 } to { opacity: 0; translate: 14px -28px } }
