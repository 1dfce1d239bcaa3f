/* The drawing takes whatever room is left, and never asks for more. */
.stage { grid-area: floor; position: relative; min-height: 200px }

#floor {
  position: absolute;
  inset: 0;
  width: 100%;
  height: 100%;
  max-height: 720px;
  margin: auto;
  overflow: visible;
  touch-action: none;
}

/* A press has to land on the drawing itself, since the carpet under it is about to be redrawn. */
#floor > :global(*) { pointer-events: none }
.holding #floor { cursor: grabbing }
