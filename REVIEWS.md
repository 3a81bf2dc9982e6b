# Reviews

## 2027-01-08, at 3fd22f5

Two small bugs. None of the brief's four rules was seen to break, and no best was lost.

### Bugs

1. **A double press of Enter or Space on Resume spends a douse, or turns a valve.**
   - Input: Milk Run with `?flight=7`. Press C, click Living's gauge, and press P. Then press Enter
     twice, a tenth of a second apart.
   - Right answer: the flight resumes, and that's all. README.md says that for half a second after a
     press resumes the flight, another in the same place is ignored, and a double click on Resume is.
   - Seen: Living is doused again. With no tick between, 3,550 left became 3,500, and 8° became 5°.
     If the last thing clicked before P was Main A, to open it, a double Space shuts it again.
2. **The replay marks a crack that the flight never showed.**
   - Input: Milk Run with `?flight=1`. Touch nothing, land, watch the flight, and choose the last mark.
   - Right answer: no mark at 2:45. The marks are there to show what went wrong, and nothing did then.
     That trouble fell on tile 2, which had already burned through.
   - Seen: "Crack on Main A at 2:45", though that moment has no crack on Main A and no alarm for one.
     By the rules, a crack falls on a hole in 7 of the untouched Milk Runs numbered 0 to 11.

### For the owner to decide

README.md tells of both of these, so neither is counted as a bug.

- **A shut valve refuses a douse,** which the ticket doesn't list as a reason. On flight 7, untouched,
  Living reads 44/45° at 7:03 with a full tank, and Q gives "Pipe shut: open C". At the usual pace,
  there's under a second left to open it and press again. A valve that's stuck shut takes up to eight
  knocks first. Should a last resort get past the valves?
- **In a pause, a click or a tap on a gauge resumes the flight,** as any does outside the help. It
  douses nothing, but the ticket says that such a press does nothing, and the clock runs again.

### What was tried

All on the built page in Chromium, with touch emulated, and mostly with its frames stepped by hand.

- The ticket's seven cases and its two looks, which are all as it says.
- Six flights of random valves and douses, two on each mission, and three of them steered. After every
  tick, the coolant added up, and a crate was lost just when its gauge passed its limit. Each douse
  did what it should or gave the right refusal, and each replay read as the flight had, tick for tick.
- Douses by mouse, pen and finger: held, slid off, wobbling, during another finger's drag, and in or
  across a pause. Held keys, Caps Lock and Shift. A drag that strays off the timeline.
- Taking over on each side of a douse, and taking over a practice flight. Neither changed a best.
- Two tabs landing at once, a damaged saved record, and negative, huge or misspelled flight numbers.
- Windows from 320 × 568 to 1366 × 650. At 320 wide, the replay's speed buttons cover part of its
  clock. On a small or sideways phone, the valves cover part of the inner markers in flight.

The sound wasn't tried.

## 2027-01-08, at 588f156

A second look at the same code, where the first didn't go. Four more bugs, all in the controls or the
layout, and mostly on phones. No figure was seen to be wrong, and no best was lost.

### Bugs

1. **A drag that starts just beside a valve is ignored, and on many phones that's where the fire starts.**
   - Input: by touch at 375 × 667, 360 × 640 or 844 × 390, begin a flight. Put a finger on the very
     middle of the fire, and drag it out across the shield.
   - Right answer: the fire follows. Dragging it is the brief's main control, and the first thing that
     the game asks for.
   - Seen: the fire stays put for the whole drag, and the alert still says "Drag the fire around".
   - It happens by mouse too. At 1280 × 800, a drag from (675, 395), just off valve C's upper right,
     does nothing, while one from (679, 391) or from the valve itself works. Such places are about 7%
     of the starting hot spot at 844 × 390, and 2.5% at 1280 × 800.
2. **Pause, Mute and the speed buttons ignore a tap while another finger steers.**
   - Input: by touch at 390 × 800, begin a flight, keep one finger on the shield, and tap Pause with another.
   - Right answer: the flight pauses. A valve or a gauge takes the same tap, and a phone has no P key.
   - Seen: the clock runs on, even once both fingers are lifted. Mute and 1× do nothing either.
3. **On the smallest sideways phone, a tap on a valve turns another valve, or none.**
   - Input: by touch at 568 × 320, begin a flight, and tap the middle of each valve.
   - Right answer: each tap turns its own valve, as it does at 640 × 360.
   - Seen: the valves lie in a heap. A tap on 1 opens 2, one on 5 opens 6, and A, B and 3 don't turn.
     Only about a quarter of A can be pressed.
4. **On a sideways phone, opening the crates pushes the scarred shield away from its figures.**
   - Input: by touch at 667 × 375, land Milk Run with `?flight=7`, untouched, and open all six crates.
   - Right answer: a tile can be tapped and its figures read, since the brief has you inspect the shield.
   - Seen: from the top of the page, there's only sky where the shield was. It now runs from 380 to
     579 pixels down, and the figures from 104 to 208, so the whole shield and its figures no longer
     fit in the window together. Measuring a lower tile takes a scroll each way. 844 × 390 is much the same.

### For the owner to decide

- **Should a drag outlast a pause?** Hold the fire with the mouse, and press P twice. The flight runs
  again, but the drag steers nothing until the button is let go and pressed afresh.
- **Should a short circuit sound when the cabin's already hot?** On Milk Run with `?flight=7`, untouched,
  the one at 4:56 takes the place of the hot air alarm in silence. In a cool cabin, it sounds.

### What was tried

All on the built page in Chromium, with touch emulated, and mostly with its frames stepped by hand.

- The sound, by its level and the pitches played, though not by ear: in flight, muted, paused, at the
  splash, on deck, in a replay, in practice and after a reload. Fly it again plays the tune of a valve
  shutting if the last flight ended with one open.
- All 85 tiles on deck, by pointer after five flights, and by arrow keys. They agree with the count of
  holes and the average. With every branch open and every main shut, or with just the chiller on, each
  tile ended as in an untouched flight.
- How long a crack takes to seal, a stuck valve to come free after 0, 3, 7 or 8 knocks, and the tank
  to run dry. Each was as README.md or the gauge says.
- A whole flight in real time, which took 180 seconds, and six in a row with a replay and practice after
  each, in which memory stayed under 20 MB.
- Storage that's full or blocked. The game goes on, and says that it couldn't save.
- A double click or tap on Begin, Pause, the pause's Missions, Skip, Watch, Back to the deck and Fly it
  again. Escape, the number pad, and keys while the timeline has the focus.
- Each screen but the splashdown in eleven windows, from 568 × 320 to 3440 × 1440. Reduced motion, and
  forced colors, in which a shut valve loses its disk and is hard to see.
