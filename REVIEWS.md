# Reviews

## 2027-01-08, at 3fd22f5

Two small bugs. None of the brief's four rules was seen to break, and no best was lost.

### Bugs

1. **A double press of Enter or Space on Resume spends a douse, or turns a valve.**
   - Input: Milk Run with `?flight=7`. Press C, click Living's gauge, and press P. Then press Enter
     twice, a tenth of a second apart.
   - Right answer: the flight resumes, and that's all. README.md says that for half a second after a
     press resumes the flight, another in the same place is ignored, and a double click on Resume is.
   - Seen: Living is doused again. With no tick between, 3,550 left became 3,500, and 8° became 5°.
     If the last thing clicked before P was Main A, to open it, a double Space shuts it again.
2. **The replay marks a crack that the flight never showed.**
   - Input: Milk Run with `?flight=1`. Touch nothing, land, watch the flight, and choose the last mark.
   - Right answer: no mark at 2:45. The marks are there to show what went wrong, and nothing did then.
     That trouble fell on tile 2, which had already burned through.
   - Seen: "Crack on Main A at 2:45", though that moment has no crack on Main A and no alarm for one.
     By the rules, a crack falls on a hole in 7 of the untouched Milk Runs numbered 0 to 11.

### For the owner to decide

README.md tells of both of these, so neither is counted as a bug.

- **A shut valve refuses a douse,** which the ticket doesn't list as a reason. On flight 7, untouched,
  Living reads 44/45° at 7:03 with a full tank, and Q gives "Pipe shut: open C". At the usual pace,
  there's under a second left to open it and press again. A valve that's stuck shut takes up to eight
  knocks first. Should a last resort get past the valves?
- **In a pause, a click or a tap on a gauge resumes the flight,** as any does outside the help. It
  douses nothing, but the ticket says that such a press does nothing, and the clock runs again.

### What was tried

All on the built page in Chromium, with touch emulated, and mostly with its frames stepped by hand.

- The ticket's seven cases and its two looks, which are all as it says.
- Six flights of random valves and douses, two on each mission, and three of them steered. After every
  tick, the coolant added up, and a crate was lost just when its gauge passed its limit. Each douse
  did what it should or gave the right refusal, and each replay read as the flight had, tick for tick.
- Douses by mouse, pen and finger: held, slid off, wobbling, during another finger's drag, and in or
  across a pause. Held keys, Caps Lock and Shift. A drag that strays off the timeline.
- Taking over on each side of a douse, and taking over a practice flight. Neither changed a best.
- Two tabs landing at once, a damaged saved record, and negative, huge or misspelled flight numbers.
- Windows from 320 × 568 to 1366 × 650. At 320 wide, the replay's speed buttons cover part of its
  clock. On a small or sideways phone, the valves cover part of the inner markers in flight.

The sound wasn't tried.
