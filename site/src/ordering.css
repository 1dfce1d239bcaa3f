form { display: grid; grid-template-columns: repeat(auto-fit, minmax(130px, 1fr)); gap: 8px; margin: 0 }
form > * { width: 100%; margin: 0 }

@media (width < 460px) {
  button { grid-column: 1 / -1 }
}
