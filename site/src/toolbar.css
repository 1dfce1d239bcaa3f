/* Five tools go in the first row and four in the second, since nine abreast are too thin to hit. */
.toolbar { display: grid; grid-template-columns: repeat(20, minmax(0, 1fr)); gap: 4px }
button:nth-child(n + 6) { grid-column: span 5 }

button {
  grid-column: span 4;
  flex-direction: column;
  gap: 3px;
  height: auto;
  min-width: 0;
  min-height: 44px;
  padding: 5px 0 4px;
  border: none;
  background: rgb(255 240 220 / 0.08);
  box-shadow: none;
  font-size: 0.78rem;
  white-space: nowrap;
  touch-action: manipulation;
}

@media (width < 1200px) {
  button { font-size: 0.7rem }
}

/* A phone that's held sideways has them all in one row, across the whole screen. */
@media (width >= 600px) and (height < 560px) {
  .toolbar { grid-template-columns: repeat(9, minmax(0, 1fr)) }
  button, button:nth-child(n + 6) { grid-column: auto }
}

button:hover:enabled { background: rgb(255 240 220 / 0.16) }
button:disabled { opacity: 0.38 }
button[aria-pressed="true"], button[aria-pressed="true"]:hover:enabled { background: #e3b766; color: #2a1810 }
