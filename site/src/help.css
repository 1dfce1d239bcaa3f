.help { width: min(720px, 100vw - 16px); max-width: none }
.lesson { display: grid; grid-template-columns: 1fr 260px; gap: 8px 24px; align-items: center; margin-bottom: 12px }
p { margin: 0 0 0.8em; font-size: 0.95rem }
figure { margin: 0 }
figure svg { width: 100% }
figcaption { display: grid; grid-template-columns: repeat(3, 1fr); padding: 0 6%; color: #e3b766; text-align: center }
.helpers { display: grid; grid-template-columns: auto 1fr; gap: 8px 20px; align-items: start; margin: 0 0 16px; font-size: 0.95rem }
.helpers dt { display: flex; align-items: center; gap: 8px; margin: 0; color: #e3b766; font-weight: 600 }
.helpers dd { margin: 0 }

@media (width < 600px) {
  .lesson, .helpers { grid-template-columns: 1fr }
  figure { width: 240px; margin: 0 auto }
}
