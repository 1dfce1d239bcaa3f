.play { display: grid; grid-template-columns: 1fr 380px; gap: 16px; user-select: none }
h1 { grid-column: 1 / -1 }
#floor { width: 100%; height: 80vh; overflow: visible; touch-action: none }
