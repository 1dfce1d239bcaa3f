.onward { border: none; background: #8c2430; color: #fff; white-space: nowrap }
.onward:hover { background: #a82c3a }
.waiting { display: grid; place-items: center; align-content: center; gap: 16px; min-height: 100dvh; background: none; font: 1.2rem var(--font-heading) }
