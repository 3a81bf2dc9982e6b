.cockpit { user-select: none; }
.grip { position: absolute; inset: 0; cursor: grab; touch-action: none; }
.grip:active { cursor: grabbing; }
