/* Five tools go in the first row and four in the second, since nine abreast are too thin to hit. */
.toolbar { display: grid; grid-template-columns: repeat(20, minmax(0, 1fr)); gap: 4px }
button:nth-child(n + 6) { grid-column: span 5 }

button {
  grid-column: span 4;
  flex-direction: column;
  gap: 3px;
  height: auto;
  min-width: 0;
  padding: 8px 0 6px;
  border: none;
  background: rgb(255 240 220 / 0.08);
  box-shadow: none;
  font-size: 0.78rem;
  white-space: nowrap;
  touch-action: manipulation;
}

@media (width < 1200px) {
  button { font-size: 0.7rem }
}

button:hover:enabled { background: rgb(255 240 220 / 0.16) }
button:disabled { opacity: 0.38 }
button[aria-pressed="true"], button[aria-pressed="true"]:hover:enabled { background: #e3b766; color: #2a1810 }
