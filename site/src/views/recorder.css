.recorder { grid-area: recorder; display: grid; padding-block: 8px; }
footer { display: flex; align-items: center; gap: 8px; }
