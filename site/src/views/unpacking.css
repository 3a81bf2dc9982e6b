.unpacking { grid-area: crates; align-self: start; display: grid; grid-template-columns: 1fr 1fr; gap: 10px; }
p { grid-column: 1 / -1; font-size: 1rem; }
p b { color: var(--ember); }

.crate {
  position: relative;
  display: grid;
  place-content: center;
  justify-items: center;
  gap: 3px;
  min-height: clamp(150px, (100dvh - 210px) / 3, 200px);
  padding: 8px;
  border: 5px solid #5d4229;
  border-radius: 6px;
  background: radial-gradient(circle at 50% 28%, #24523f, #0b1412 70%);
  line-height: 1.25;
  text-align: center;
  perspective: 600px;
}

.crate.lost { background: radial-gradient(circle at 50% 28%, #33211d, #0e0a0a 70%); }
.picture { display: grid; margin-bottom: 4px; color: #ffe2a0; font-size: 46px; filter: drop-shadow(0 0 12px #ffc860); }
.lost .picture { color: #7d6f6a; filter: none; transform: rotate(14deg) scaleY(0.8); }
.story { color: #d5d2dc; }
.fate { color: var(--safe); }
.lost .fate, .cause { color: var(--alarm); }

/* The lid is made of planks, with a brace across them. */
.lid {
  position: absolute;
  inset: -5px;
  display: grid;
  place-content: center;
  border: 12px solid #b98a52;
  border-radius: 6px;
  background:
    linear-gradient(to top right, transparent 44%, #4a3018 45%, #b98a52 45.5% 54.5%, #4a3018 55%, transparent 56%),
    repeating-linear-gradient(#96683a 0, #875b31 26px, #4a3018 26px 28px);
  box-shadow: inset 0 0 12px 2px #0009;
  cursor: pointer;
  transform-origin: top;
}

.lid span {
  display: flex;
  align-items: center;
  gap: 6px;
  padding: 6px 10px;
  background: #f3e9d2;
  box-shadow: 0 1px 4px #0008;
  color: #2b1c10;
  font: 700 1.15rem var(--font-heading);
  text-transform: uppercase;
  rotate: -3deg;
}

.crate:hover .lid { transform: rotateX(8deg); }
.crate[aria-expanded="true"] .lid { visibility: hidden; opacity: 0; transform: rotateX(100deg); }

@media (prefers-reduced-motion: no-preference) {
  .lid { transition: transform 0.5s, opacity 0.25s 0.25s, visibility 0.5s; }
  .picture { animation: emerge 0.8s; }
}

@keyframes emerge { from { scale: 0.2; } 70% { scale: 1.2; } }
