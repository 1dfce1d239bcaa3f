.slide { opacity: 0.74; filter: drop-shadow(0 10px 9px rgb(0 0 0 / 0.7)); transition: translate 90ms ease-out }
:global(.see-through) .slide { opacity: 0.5 }
.rim { fill: none; stroke: #fff; stroke-width: 4; stroke-linecap: round }
.spin { transition: rotate 140ms ease-out }

.carried {
  position: fixed;
  inset: 0 auto auto 0;
  z-index: 5;
  width: 1px;
  height: 1px;
  overflow: visible;
  pointer-events: none;
  opacity: 0.9;
  filter: drop-shadow(0 12px 12px rgb(0 0 0 / 0.6));
}

.tint { fill: var(--main); opacity: 0.4 }
.line { fill: none; stroke: #fff; stroke-width: 5; stroke-linecap: round; stroke-dasharray: 8 12; stroke-dashoffset: 4; filter: drop-shadow(0 0 2px #000) }
:global(.see-through) .tint { opacity: 0.2 }
