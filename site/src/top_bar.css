.top { display: flex; align-items: center; gap: 6px }
.top button { border: none; background: rgb(255 240 220 / 0.08); box-shadow: none }
.top button:hover { background: rgb(255 240 220 / 0.16) }
.top small { color: #e3b766; font-variant-numeric: tabular-nums }
.name { flex: 1; display: flex; align-items: center; gap: 10px; margin: 0; font: 600 1.2rem / 1.05 var(--font-heading) }
.name img { flex: none }

@media (width < 820px), (height < 560px) {
  .name { gap: 7px; font-size: 0.9rem }
  .top .wide-only { display: none }
}
