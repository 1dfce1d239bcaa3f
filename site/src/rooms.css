.rooms { width: min(720px, 100vw - 16px); max-width: none }
h3 { margin: 16px 0 6px; color: #e3b766; font: 600 0.75rem var(--font-sans); letter-spacing: 0.08em; text-transform: uppercase }
.doors { display: grid; grid-template-columns: repeat(5, minmax(0, 1fr)); gap: 8px; margin: 0 }

a { border-radius: 10px; background: rgb(255 240 220 / 0.06); color: inherit; text-decoration: none }
a:hover { background: rgb(255 240 220 / 0.13) }
a[aria-current] { box-shadow: inset 0 0 0 2px #e3b766 }

.doors a {
  position: relative;
  display: grid;
  justify-items: center;
  align-content: start;
  gap: 2px;
  padding: 8px 2px 6px;
  font-size: 0.82rem;
  line-height: 1.2;
  text-align: center;
}

.thumbnail { width: 90%; max-width: 70px; stroke: #241820; stroke-width: 8 }
.bare { fill: #a07a54 }
.sunken { fill: #5b3d24 }
.covered { fill: var(--main) }

.solved {
  position: absolute;
  top: 5px;
  right: 5px;
  display: grid;
  place-items: center;
  width: 1.5em;
  height: 1.5em;
  border-radius: 50%;
  background: #e3b766;
  color: #241820;
}

.orders { display: grid; grid-template-columns: repeat(auto-fill, minmax(min(300px, 100%), 1fr)); gap: 4px 8px; margin: 12px 0 0; padding: 0; list-style: none }
.orders li { margin: 0 }
.orders a { display: block; padding: 10px 12px; font-size: 0.88rem }

@media (width < 560px) {
  .rooms { padding: 16px 10px }
  .doors { gap: 4px }
  .doors a { font-size: 0.62rem }
  .solved { top: 2px; right: 2px }
}
