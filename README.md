# Nine Minutes of Fire

This is a game for the browser, drawn on a 2D canvas. Six sealed crates are falling home behind a
shield of 85 tiles. You roll fresh shield into the heat, and share out scarce coolant as cracks,
stuck valves and cabin alarms appear. After splashdown, you measure the scars and open each crate to
see what survived.

## Your first flight

The game is written in Stet, whose pages are experimental, and it has been tried only in Chromium.
You need Stet and Node 22.15 or later. Run this in the project's folder:

    stet run --watch

1. Open http://127.0.0.1:8080/?flight=7, or add `?flight=7` to whichever address the command prints.
2. Milk Run is already chosen. Click **Begin reentry**, and press **C** at once. Valve C turns blue,
   and the coolant starts to fall from 3,600.
3. Ten seconds later, the clock reads 8:30. Press **Q** to douse the Living crate. Its gauge goes
   from 19° to 9°, and the tank from 3,450 to 3,400. If either key is late, the figures will be a
   little off.
4. Drag the fire onto fresh tiles every few seconds, and do as the alerts say. Press **P** for help.
5. After splashdown, point at a tile to measure it, and click each crate to open it.

## The rules

### Fire and coolant

- **Drag the fire, or use the arrow keys.** A tile shrinks as it chars, and a thin one lets heat
  through to the crate behind it. Holes heat the cabin, and so does fire outside the dotted ring.
- **Press a valve, or the key that's written on it.** Mains A, B and C each feed two numbered
  branches, and 0 chills the cabin. Each running pipe spends one unit in a tick, which is a fifth of
  a second of flight.
- **A crack seals** after six seconds of coolant while its tile isn't charring.
- **A stuck valve comes free** after forty seconds, and each press takes five off that.
- **Alarms that you can act on are listed ahead of advice.** The owner has settled that a short
  circuit makes no new sound while the hot air alarm is on.

### Dousing a crate

- **Press a crate's gauge to douse it,** or use **Q**, **W**, **E**, **R**, **T** and **Y**, in the
  gauges' order. That spends 50 units and takes 10° off the crate at once. It never goes below 5°,
  and costs 50 even then. Nothing else changes, not even the crate's peak.
- **A douse is refused** if the crate is lost, if under 50 units are left, or if a valve that its
  gauge names is shut. The owner has settled that last one: a douse goes down the crate's pipe, so a
  valve that's stuck shut has to be freed first. A refusal changes nothing, and for two seconds the
  gauge gives the first reason that applies.
- **Each press is one douse,** and a held key counts once. A click or a tap counts as it's let go,
  unless it has slid off the gauge or scrolled the page. In a pause or a replay, it douses nothing.

### Controls

- **P pauses and shows the help, and M mutes.** The nine minutes pass in three, unless you choose 1×
  or 6×.
- **A click or a tap outside the help resumes the flight.** The owner has settled that one on a
  gauge does so too.
- **A drag can start anywhere on the shield.** One that starts on a valve steers once it leaves that
  valve, and doesn't turn it. If two fingers are dragging, the later one steers. The owner has
  settled that a drag doesn't outlast a pause, so let go and press afresh.
- **A tap works any button once, whatever another finger is doing,** so you can pause while you
  steer.
- **A double press counts once.** For half a second after a press starts or resumes the flight,
  another in the same place is ignored. If Enter or Space pressed Resume or Start over, neither
  presses anything for that long. The other keys work at once.

### Missions

- **There are three missions.** The stowage and the troubles differ each time, unless you fly it
  again or give a flight's number in the address.
- **The browser saves only your best landing on each, and the mute setting.** The owner has settled
  that a flight and its recording don't outlast a reload, Start over or Missions, and that none of
  those asks first.
- **Circling may win,** and the owner has settled that this balance stays. Going steadily round the
  dotted ring with the chiller on saves all six crates on most flights of Milk Run, and on a rare
  one of Lunar Skip, such as flight 72.

### The flight recorder

- **An opened lost crate says when it was lost, and why.** The cause is "cabin air" if, in that
  tick, the air's rise above 18° was more than the crate's own bay added. Otherwise, even in a tie,
  it's "heat through its tiles".
- **Watch the flight opens a replay,** stopped at 9:00. Its button, or **P**, starts and stops it.
  It stops when the tab is hidden, and at 0:00, from where it plays again from 9:00. It's silent,
  and its pace starts as the flight's but doesn't change that. Watching doesn't change the landing,
  the deck or a best.
- **A replay has a moment for each tick,** which is the flight just as that tick left it. A move
  made before the next tick, such as a douse, shows in the next moment.
- **The timeline goes to the second under the pointer.** **Left** and **Right**, or the buttons
  beside Play, step one second, and with Shift the keys step one tick. **Home** and **End** go to
  the ends. A replay that was playing plays on from there.
- **Marks show each crack, stuck valve and short circuit, the first hole, the dry tank and each
  loss.** Choosing one stops the replay just after its tick, and names it. A crack that falls on a
  hole has no mark. Nor has a douse, but if it empties the tank, the next moment has the dry tank's.
- **Take over here starts a practice flight** from any moment before 0:00. It keeps that moment and
  the earlier ones, drops every later move, and has the same troubles in store. It starts paused,
  and the controls work once you resume. Practice never changes a best, and has its own replay from
  9:00. Start over and Fly it again begin a real flight.

## Known limits

- The smallest windows are 568 × 320 and 320 × 568, and the flight screen scrolls in both.
- On a sideways phone, opening the crates pushes the shield away from its figures, so measuring a
  tile can take a scroll.
- For half a second after a click in the window's top left corner resumes the flight, a gauge
  ignores Enter and Space.

## What's proved

`stet prove` proves these for every tick, however you play. The first four are the rules of the
brief, SPEC.md. They also hold from each moment of a recording to the next, however often it's taken
over or a crate is doused.

- **A tile never regains thickness.**
- **Coolant spent plus coolant left equals the whole number of units at the start,** and none comes
  back.
- **A crate is lost when its own temperature passes its limit, and never otherwise.** That's judged
  in the whole degrees that its gauge is given. It starts safe, and once it's lost it stays lost.
- **A closed pipe cools nothing beyond it.** Each tile there ends the tick just as warm as it would
  with no coolant, though it still trades heat with its neighbors.
- **Only a running pipe helps a tile.** Any other tile ends the tick as warm and as thin as it would
  with no coolant, and a crack in it gets no nearer to sealing. No crack does in a tick that thins
  its tile.
- **A tile's recorded peak is the hottest that it has been.**
- **Every pipe with an open path runs while there's coolant, and no other does.** A tick pays for
  exactly the pipes that ran.
- **Coolant warmed by one tile is what reaches the next.** A main starts with coolant from the tank,
  and a branch with what left its main. If a tile was at least a degree hotter, it cools and the
  coolant warms.
- **Heat spreads sideways.** Before any coolant reaches it, each tile radiates and trades heat with
  its neighbors. Beyond that, it gains no more than the hot spot gives, and loses none unless it's
  charring.
- **The cabin is chilled only while the chiller runs.** Otherwise its air and crates end the tick as
  the heat leaves them, and the air cools no faster than it would with no fire at all.
- **There's always one crate of each kind.** In a tick, its temperature moves toward the air's plus
  a share of its own bay's leak, and never past that. Its peak rises only to a temperature that it
  has reached.
- **Only a press opens or shuts a valve.** They all start shut, and a press turns just its own,
  unless that's stuck. Steering changes only the aim, and after the landing a tick changes nothing.

These parts of the rules above are proved too.

- A douse has just the cost, the effect and the refusals given above, and it never warms a crate. A
  replay can still show a crate doused behind a shut valve, if that was opened and shut again
  between two ticks.
- No urgent alert is listed after one that can wait.
- A recording's moments are as described, and no later move or tick changes one. Taking over keeps
  and drops just what's described.
- A new flight isn't practice, and one that's taken over is practice from then on. The page enters a
  best only once it has a real flight's score.
- A crate's cause is settled by the rule above, and never changes. The time of its loss is the first
  moment at which it's lost.
- Every mark names something that's so in its moment.

### Where the proofs stop

- They cover calls that return. An overflow or a bad index is caught at run time, wherever the
  compiler hasn't ruled it out. A test flies generated moves down to the landing, to look for one.
- They take as given which tiles touch, where the pipes run, which main feeds each branch, and when
  the flight lands. They take the fire's strength not to be negative.
- "With no coolant" and "as the heat leaves them" are judged by the game's own sums for heat,
  `Shield.burn` and `Cabin.warm`, which aren't given the valves or the tank.
- They say what a move does once it reaches the flight, and nothing of what the page shows.

## What's only tested

`stet test` checks the rest. It needs Chromium, and takes some minutes.

- **Tests check the map and the sums for heat.** Those are the pipes and the bays, the hot spot's
  shape, how fast a tile chars or leaks, how fast the air or a crate warms, and that an open pipe
  spares its tiles. One landing on each mission is compared with fixed figures.
- **Tests check the troubles.** That covers how long cracks and stuck valves last, which alerts are
  raised and which are urgent, and that each mishap gets one mark, at its first moment and in the
  right words.
- **Tests check that a best is saved** with the right figures, and only if it's better.
- **Tests check the balance,** with no douses, on eight flights of each mission. An autopilot saves
  at least four crates and sometimes all six, but never all six by its steering alone or its valves
  alone. Doing nothing saves none. Circling with the chiller on, tried in 32 ways, wins none of the
  harder missions' flights, and wins seven of Milk Run's if it follows the ring. Other flights can
  differ: the autopilot saves only three on flight 75 of Mars Express.
- **Tests check what the page shows and does,** by mouse, keys and emulated touch, reading back its
  figures and some pixels of the shield. That includes the figures of the first flight above, that
  each move reaches the flight just once, which moment the timeline goes to or takes over, and that
  watching changes nothing.

The flames, the sky and the parachutes were checked only by eye. Tests check when each sound of the
flight is asked for, but not how it sounds.

## The code

It's all in site/src, with each file's tests beside it.

- rules/ is the simulation, in whole numbers and with no vars or views. Start at flight.stet. The
  brief's rules are in four_rules.stet, and a tick's other promises in flight_spec.stet.
- game.stet has the phases and the player's flight, and demo.stet and replay.stet have the other two
  flights. pacing.stet runs whichever is due, and on_screen.stet picks the one to show. A recording
  keeps all 2,701 moments, which take about 10 MB, so a replay simulates nothing.
- press.stet says what counts as a press, and double_press.stet drops the second half of a double
  one. Draw a new control with views/button.stet, which uses both.
- draw/ paints the canvas, and views/ has the screens.
- The page tests share helpers.tests, and the rules' tests share rules/flying.tests.

The page uses Stet's look, icons, dialog and shortcuts. It leaves out toasts, because an alert has
to last exactly as long as its cause, and a refused douse belongs on its gauge. It leaves out the
shortcuts' help sheet, since each key is written on its valve or gauge. The timeline is the
browser's own slider, since range_slider has two thumbs.
