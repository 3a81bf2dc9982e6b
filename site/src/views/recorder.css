.recorder { grid-area: recorder; display: grid; padding-block: 8px; }
footer { display: flex; align-items: center; gap: 8px; margin-top: 6px; }
input { width: 100%; height: 32px; min-height: 0; margin: 0; touch-action: none; }
p { flex: 1; color: var(--faint); line-height: 1.1; text-align: center; }
b { color: var(--ink); }

@media (max-width: 1000px), (max-height: 620px) {
  .recorder { padding-top: 0; }
  footer { gap: 4px; }
  footer :global(button) { height: 38px; padding-inline: 7px; font-size: 0.8rem; }
  p { font-size: 0.7rem; }
}
