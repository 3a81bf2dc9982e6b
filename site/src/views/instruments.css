strong { font: 700 1.9rem / 1.1 var(--font-figures); color: var(--tone, var(--ink)); }

.countdown { display: flex; flex: 1; align-items: center; gap: 16px; min-width: 0; }
.countdown p { display: grid; flex: none; line-height: 1; }
svg { width: 100%; min-width: 0; height: 40px; }
.flown { fill: #ffffff30; }

.gauge { display: grid; gap: 6px 0; align-content: start; }
.coolant { --tone: var(--coolant); }
.cabin { grid-template-columns: 1fr auto; column-gap: 14px; }
.chiller { grid-area: 1 / 2 / 5; display: grid; place-content: center; justify-items: center; gap: 4px; }

.bar { height: 6px; border-radius: 3px; background: var(--line); overflow: hidden; }
.bar div { height: 100%; background: var(--tone, var(--safe)); }

@media (max-width: 1000px), (max-height: 620px) {
  strong { font-size: 1.2rem; }
  .gauge { row-gap: 2px; }
  svg { height: 28px; }
}

/* The column is narrow here. The cabin goes first, so that the chiller stays put as the coolant's lines wrap. */
@media (orientation: landscape) and (max-width: 630px) {
  .gauge { line-height: 1.1; }
  .cabin { order: -1; column-gap: 2px; --valve-size: 32px; }
}
