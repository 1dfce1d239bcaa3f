/* The drawing takes whatever room is left, and never asks for more. */
.stage { grid-area: floor; position: relative; min-height: var(--least-floor, 200px) }

#floor {
  position: absolute;
  inset: 0;
  width: 100%;
  height: 100%;
  max-height: 720px;
  margin: auto;
  outline: none;
  overflow: visible;
  touch-action: none;
}

/* A press has to land on the drawing itself, since the carpet under it is about to be redrawn. */
#floor > :global(*) { pointer-events: none }
.holding #floor { cursor: grabbing }
.tacking #floor { cursor: crosshair }

/* :focus-visible would stay off when a player goes from the mouse to the keys. */
.shows-focus:focus :global(.walls) { stroke: #e3b766; stroke-width: 3px; vector-effect: non-scaling-stroke }
