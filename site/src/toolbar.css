.toolbar { display: grid; grid-auto-flow: column; grid-auto-columns: 1fr; gap: 4px }

button {
  flex-direction: column;
  gap: 3px;
  height: auto;
  min-width: 0;
  padding: 8px 0 6px;
  border: none;
  background: rgb(255 240 220 / 0.08);
  box-shadow: none;
  font-size: 0.78rem;
  white-space: nowrap;
  touch-action: manipulation;
}

@media (width < 1200px) {
  button { font-size: 0.7rem }
}

button:hover:enabled { background: rgb(255 240 220 / 0.16) }
button:disabled { opacity: 0.38 }
button[aria-pressed="true"], button[aria-pressed="true"]:hover:enabled { background: #e3b766; color: #2a1810 }
