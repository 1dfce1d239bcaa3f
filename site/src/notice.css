.notice { display: flex; align-items: center; gap: 8px; margin-top: 6px; padding-left: 12px; border-radius: 10px; background: #5a2029; font: 0.9rem / 1.2 var(--font-sans) }
.notice p { flex: 1; margin: 4px 0 }
.notice button { flex: none; color: inherit }

@media (width < 820px), (height < 560px) {
  .notice { font-size: 0.8rem }
}
