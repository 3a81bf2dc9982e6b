.recorder { grid-area: recorder; display: grid; padding-block: 8px; }
footer { display: flex; align-items: center; gap: 8px; }
input { width: 100%; height: 32px; min-height: 0; margin: 0; touch-action: none; }
