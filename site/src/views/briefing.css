.briefing {
  grid-template: "words stage" 1fr / minmax(0, 580px) minmax(0, min(42vw, 72dvh));
  justify-content: center;
  column-gap: 5vw;
  background: linear-gradient(90deg, #04050ee6 20%, #04050e99 45%, transparent 58%);
}

.words { grid-area: words; align-self: center; display: grid; gap: 22px; padding: 8px; }
h1 { font-size: clamp(2.3rem, min(6.6vw, 11dvh), 5.2rem); line-height: 0.92; }

h1 span {
  display: block;
  background: linear-gradient(#ffe9a8, #ff9a2e 50%, #f0402a);
  background-clip: text;
  color: transparent;
}

.lead { font-size: 1.1rem; }
.lessons { display: grid; gap: 12px; margin: 0; padding: 0; color: #d5d2dc; }
.lessons li { display: flex; align-items: center; gap: 14px; }
.lessons span { display: grid; font-size: 22px; }
.lessons b { color: #fff; }
.fire { color: var(--ember); }
.coolant { color: var(--coolant); }
.cargo { color: var(--safe); }

.missions { display: grid; grid-template-columns: repeat(3, minmax(0, 1fr)); gap: 8px; }
.mission { display: flex; flex-direction: column; align-items: start; gap: 4px; text-align: start; cursor: pointer; }
.mission:hover { border-color: var(--faint); }
.mission[aria-pressed="true"] { border-color: var(--ember); box-shadow: 0 0 0 1px var(--ember); background: #2a140ee6; }
.best { margin-top: auto; color: var(--safe); }
.begin { height: 52px; font-size: 1.15rem; font-weight: 700; }

@media (orientation: portrait) {
  .briefing {
    grid-template: "stage" auto "words" auto / minmax(0, 580px);
    align-content: center;
    background: linear-gradient(transparent 18%, #04050ed9 36%);
  }

  #stage { width: clamp(170px, 100dvh - 600px, 80%); }
  .words { gap: 12px; }
  h1 span { display: inline; }
  .lead { font-size: 1rem; }
}

@media (max-height: 620px) {
  .words, .lessons { gap: 6px; }
  h1 span { display: inline; }
}
