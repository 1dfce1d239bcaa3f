.play {
  display: grid;
  grid-template:
    "bar bar" auto
    "floor ." minmax(0, 1fr)
    "floor heading" auto
    "floor seller" auto
    "floor stock" auto
    "floor tools" auto
    "floor ." minmax(0, 1fr)
    "tally ." auto
    / minmax(0, 1fr) clamp(320px, 31vw, 420px);
  gap: 12px 40px;
  max-width: 1280px;
  min-height: 100dvh;
  margin: 0 auto;
  padding: 14px 28px;
  background: none;
  user-select: none;
  -webkit-user-select: none;
  -webkit-tap-highlight-color: transparent;
}

.bar { grid-area: bar }
hgroup { grid-area: heading; display: grid; gap: 0 }
hgroup p { margin: 0; color: #e3b766; font-size: 0.78rem; letter-spacing: 0.08em; text-transform: uppercase }
h1 { margin: 0; font: 600 2rem / 1.2 var(--font-heading) }
.speaker { grid-area: seller }
.shelf { grid-area: stock }
.tools { grid-area: tools }
.count { grid-area: tally }

@media (width < 820px), (height < 560px) {
  .play {
    grid-template:
      "bar" auto
      "heading" auto
      "seller" auto
      "floor" minmax(var(--least-floor, 220px), 1fr)
      "tally" auto
      "stock" auto
      "tools" auto
      / minmax(0, 1fr);
    gap: 8px;
    padding: 8px 12px 12px;
    overflow: clip;
  }

  hgroup p { font-size: 0.68rem }
  h1 { font-size: 1.3rem }
}

/* On a short phone the gaps and the floor give way, so that the tools stay on the screen. */
@media (width < 820px) and (560px <= height < 800px) {
  .play { --least-floor: 150px; gap: 4px; padding-block: 4px 6px }
}

/* So do the gaps in a short window. */
@media (width >= 820px) and (560px <= height < 800px) {
  .play { row-gap: 8px }
}

/* A phone that's held sideways has the room beside the stock again. */
@media (width >= 600px) and (height < 560px) {
  .play {
    grid-template:
      "floor bar" auto
      "floor heading" auto
      "floor seller" auto
      "floor stock" 1fr
      "tally stock" auto
      "tools tools" auto
      / minmax(0, 1fr) minmax(0, 1fr);
    gap: 2px 16px;
  }
}
