/* The list takes only the room that's left, so that a new alert never moves the shield. */
ul {
  contain: size;
  flex: 1;
  grid-column: 1 / -1;
  display: grid;
  align-content: start;
  gap: 6px;
  min-height: 52px;
  margin: 0;
  padding: 0;
  overflow-y: auto;
  scrollbar-width: thin;
}

li.panel { display: grid; padding-block: 8px; border-color: var(--tone, var(--ember)); line-height: 1.3; }
li.in-danger { background: rgb(52 8 14 / 90%); }
b { color: var(--tone, var(--ember)); }
small { color: var(--ink); }

@media (prefers-reduced-motion: no-preference) {
  li { animation: arrive 0.4s; }
}

@keyframes arrive { from { translate: -24px; background: var(--tone, var(--ember)); } }

@media (orientation: landscape) and (max-width: 630px) {
  li.panel { padding-block: 5px; font-size: 0.8rem; line-height: 1.1; }
}
