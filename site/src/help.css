.help { width: min(720px, 100vw - 16px); max-width: none }
.lesson { display: grid; grid-template-columns: 1fr 260px; gap: 8px 24px; align-items: center; margin-bottom: 12px }
p { margin: 0 0 0.8em; font-size: 0.95rem }
figure { margin: 0 }
figure svg { width: 100% }
figcaption { display: grid; grid-template-columns: repeat(3, 1fr); padding: 0 6%; color: #e3b766; text-align: center }

@media (width < 600px) {
  .lesson { grid-template-columns: 1fr }
  figure { width: 240px; margin: 0 auto }
}
