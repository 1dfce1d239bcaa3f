.seller { display: flex; gap: 14px; align-items: center }
.portrait { flex: none; width: 72px; height: 72px; border-radius: 50%; box-shadow: 0 0 0 2px #c89a4a }

/* The bubble keeps its height whatever is said, so that nothing moves under the pointer. */
.bubble {
  position: relative;
  flex: 1;
  display: grid;
  align-content: center;
  justify-items: start;
  gap: 6px;
  min-height: 6.6rem;
  padding: 8px 16px;
  border-radius: 14px;
  background: #f6ebd4;
  color: #33201a;
  transition: background 200ms;
}

.bubble::before {
  content: "";
  position: absolute;
  top: calc(50% - 7px);
  left: -6px;
  width: 14px;
  height: 14px;
  rotate: 45deg;
  background: inherit;
}

p { margin: 0; font: 1rem / 1.32 var(--font-heading) }
.worried .bubble { background: #fbd9c9 }
.pleased .bubble { background: #fde7a4 }

@media (width < 820px), (height < 560px) {
  .seller { gap: 12px }
  .portrait { width: 52px; height: 52px }
  .bubble { min-height: 4.4rem; padding: 5px 12px }
  .pleased .bubble { grid-template-columns: 1fr auto; align-items: center }
  p { font-size: 0.88rem; line-height: 1.25 }
}
