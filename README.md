# Nine Minutes of Fire

A game on a 2D canvas. Six sealed crates are falling home behind a shield of 85 tiles. Roll fresh
shield into the heat, and share out the coolant as cracks, stuck valves and cabin alarms appear.
After splashdown, measure the scars and open each crate to see what survived.

It's written in Stet, whose pages are experimental. It has been tried only in Chromium. The smallest
windows are 568 × 320 and 320 × 568.

    stet run --watch    # serves the page, and prints its address
    stet prove
    stet test           # the page tests need Chromium

## How to play

- **Drag the fire**, or use the arrow keys. A tile shrinks as it chars, and a thin one lets heat
  through to the crate behind it. Holes heat the cabin, and so does fire outside the dotted ring.
  A drag can start anywhere on the shield. One that starts on a valve steers once it leaves that valve,
  and doesn't turn it. If two fingers are dragging, the later one steers.
- **Press a valve**, or the key that's written on it. Mains A, B and C each feed two numbered
  branches, and 0 chills the cabin. Each running pipe spends five units in a second of flight.
- **Press a crate's gauge to douse it,** or use **Q**, **W**, **E**, **R**, **T** and **Y**, in the gauges'
  order. That spends 50 units and takes 10° off the crate at once. It never goes below 5°, and costs 50
  even then. The crate's peak stays, and the tiles and the air get nothing. Each press is one douse, and
  a held key counts once. A click or a tap counts as it's let go, unless it has slid off the gauge or
  scrolled the page. In a pause or a replay, a press does nothing, though a click anywhere outside the
  help resumes the flight.
- **A douse is refused** if the crate is lost, if under 50 units are left, or if a valve on the way to
  the crate is shut. That changes nothing, and for two seconds the gauge gives the first of those reasons.
- **A crack** seals after six seconds of coolant while its tile isn't charring. **A stuck valve**
  comes free after forty seconds, and each press takes five off that.
- **P** pauses and shows the help, and **M** mutes. The nine minutes pass in three, or choose 1× or 6×.
- **A tap works any button, once, whatever another finger is doing,** so you can pause while you steer.
- **Alarms** that you can act on are listed ahead of advice.
- For half a second after a press starts or resumes the flight, another in the same place is ignored.
  If Enter or Space pressed Resume or Start over, neither presses anything for that long. The other
  keys work at once.

There are three missions, and the browser remembers your best landing on each. The stowage and the
troubles differ each time, unless you fly it again, or add a number to the address, as in `?flight=7`.

## The flight recorder

- **An opened lost crate says when it was lost, and why.** The cause is "cabin air" if, in that tick,
  the air's rise above 18° was more than the crate's own bay added. Otherwise, and so in a tie, it's
  "heat through its tiles".
- **Watch the flight**, on deck, opens a replay, stopped at 9:00. Its button, or **P**, starts and
  stops it. It stops at 0:00, from where it plays again from 9:00, and when the tab is hidden. It's
  silent, and its pace starts as the flight's but doesn't change that. Watching changes nothing:
  not the landing, the deck or a best.
- **The timeline** goes to the second that's under the mouse or the finger. **Left** and **Right**, or
  the buttons beside Play, step one second, and with Shift the keys step one tick, a fifth of that.
  **Home** and **End** go to the ends. A replay that was playing plays on from there.
- **Marks** show each crack, stuck valve and short circuit, the first hole, the dry tank and each
  loss. Choosing one stops the replay just after its tick, and names it. A crack that falls on a hole
  never shows, so it has no mark.
- **Take over here** starts a practice flight from any moment before 0:00. It starts paused, and as in
  any pause, the controls work once you resume. Practice never changes a best, and has a replay of
  its own from 9:00. Start over and Fly it again begin a real flight.
- **A moment is the flight just as a tick left it.** A move made before the next tick is a later
  move, which shows in the next moment, and which taking over drops. A douse is such a move. It has
  no mark, but if it empties the tank, the next moment has the dry tank's.

## Settled by the owner

- **Circling may win.** Going steadily round the dotted ring with the chiller on saves all six crates
  on most flights of Milk Run, and on a rare one of Lunar Skip, such as flight 72. The balance stays.
- **A flight and its recording don't outlast a reload, Start over or Missions,** and none of those asks
  first. Only the best landings and the mute setting are saved.
- **A shut valve refuses a douse.** A douse goes down the crate's pipe, so the valves that the gauge
  names have to be open, and one that's stuck shut has to be freed first.
- **In a pause, a click or a tap on a gauge resumes the flight,** and douses nothing.
- **A drag doesn't outlast a pause.** To steer again, let go and press afresh.
- **A short circuit makes no new sound while the hot air alarm is on.**

## Known limits

On a sideways phone, opening the crates pushes the shield away from its figures, so measuring a tile
can take a scroll.

For half a second after a click in the window's top left corner resumes the flight, a gauge ignores
Enter and Space.

## What's proved

These hold for every tick of a flight, however it's steered and whichever valves are pressed. The
claims are in site/src/rules/flight.stet and the files that it imports.

- **A tile never regains thickness.** Its recorded peak is the hottest that it has been, and a crack
  in it gets no nearer to sealing in a tick that thins it.
- **Coolant spent plus coolant left equals the whole number of units at the start.** None comes
  back. Every pipe with an open path runs while there's coolant to spare, and no other does. A whole
  tick costs exactly one unit for each pipe that ran, and so nothing while every path is shut.
- **A crate is lost when its own temperature passes its limit, and never otherwise.** That's judged
  in the whole degrees that its gauge is given. It starts safe, and once it's lost it stays lost.
  There's always one crate of each kind, and its peak rises only to a temperature that it has reached.
  Its temperature moves toward the air's plus a share of its own bay's leak, and never past that.
- **A closed pipe cools nothing beyond it.** Each tile beyond a closed valve ends the tick at just
  the temperature and thickness that it would have with no coolant in that tick, and a crack in it
  gets no nearer to sealing. It still trades heat with its neighbors. With an empty tank, that's so
  of every tile.
- **Heat spreads sideways.** Before any coolant reaches it, each tile radiates and trades heat with
  its neighbors. Beyond that, it gains no more than the hot spot gives, and loses none unless it's
  charring.
- **The cabin is chilled only while the chiller runs.** Otherwise its air and crates end the tick
  just as the heat leaves them, and the air cools no faster than it would with no fire at all.
- **Only a press opens or shuts a valve.** They all start shut. A press turns its own valve, unless
  that's stuck, and leaves the others alone.
- **Coolant warmed by one tile is what reaches the next.** A main starts with coolant from the tank,
  and a branch with what left its main. Each tile on a running pipe trades heat with that coolant,
  and if the tile was at least a degree hotter, it gets cooler and the coolant gets warmer.

Steering changes only the aim, and a press only the valve. After the landing, a tick changes nothing.
No urgent alert is listed after one that can wait. Which alerts are raised, and which of them count
as urgent, is only tested.

A douse comes between two ticks. These hold for every douse.

- **A douse costs exactly 50 units, and takes 10° off its crate, down to 5°.** It changes nothing
  else, and never warms a crate, since neither a crate nor the air is ever under 5°.
- **It's refused just when the crate is lost, under 50 units are left, or a valve on the way is shut,**
  and gives the first of those reasons. A refused one changes nothing, so no douse cools a crate
  beyond a closed pipe.

The recorder's claims are in site/src/rules/recording.stet, marks.stet, cabin.stet and records.stet.

- **A recording has one moment for each tick from 9:00, and each is the flight just as that tick left
  it.** No later move or tick changes one.
- **Taking over starts from exactly the moment that it's given.** It keeps that moment and the earlier
  ones, drops the rest, and has the same troubles in store.
- **The four rules of the brief hold from each moment to the next,** however often the flight has been
  taken over or a crate doused. No tile thickens, the coolant adds up, a crate is lost only past its
  limit, and a closed pipe cools no tile. A replay can still show a crate doused behind a shut valve,
  if that was opened for the douse and shut again before the next tick.
- **A practice flight has no score.** A new flight isn't practice, and one that's taken over is
  practice from then on. The page enters a best only once it has a real flight's score. That it saves
  that very score, with the right figures and only if it's better, is only tested.
- **A crate's cause is settled in the tick that loses it,** by the rule above, and never changes. The
  time of its loss is the first moment at which it's lost.
- **Every mark is for something that's so in its moment:** that tile is cracked and not a hole, that
  valve is stuck, the cabin is shorting, there's a hole, the tank is dry, or that crate is lost to that cause.

### Where the proofs stop

- They cover calls that return. An overflow or a bad index is caught at run time, wherever the
  compiler hasn't ruled it out. A test flies generated moves down to the landing, to look for one.
- They take the map as given: which tiles touch, which of them each pipe runs under, and which main
  feeds it. So too the fire's strength, which they take not to be negative, and when the flight lands.
- "With no coolant" and "as the heat leaves them" are judged by the game's own sums for heat,
  `Shield.burn` and `Cabin.warm`, which aren't given the valves or the tank. Beyond the bounds above,
  those sums are only tested: the hot spot's shape, how fast a tile chars or leaks, and how fast the
  air or a crate warms.
- They say what a move does once it reaches the flight, but not that it gets there. Each drag, press
  and douse goes through the page and then the recorder. That it arrives just once, for the valve or
  crate that you chose, and that the next tick goes on from it, is only tested.
- No claim says what the page shows, or which moment the timeline goes to or takes over.

## What's only tested

- The map of the pipes and the crates' bays.
- That an open pipe spares its tiles from wear.
- How heat reaches the cabin and a crate, how long cracks and stuck valves last, and the alarms and
  best landings.
- That each mishap gets a mark, just once and at its first moment, and how the mark is worded.
- That watching leaves the landing and the deck as they were.
- That a flight with no douse goes as it did before there were any. One landing on each mission is
  compared with figures taken then.
- That a press in a pause or a replay douses nothing.
- The balance, with no douses, on eight flights of each mission. An autopilot saves at least four crates and
  sometimes all six, but never all six by its steering alone or its valves alone. Doing nothing
  saves none. Steady circling with the chiller on, tried in 32 ways, never saves all six on Lunar
  Skip or Mars Express. **It does win Milk Run,** on seven flights of the eight if it follows the
  dotted ring. Other flights can differ: the autopilot saves only three on flight 75 of Mars Express.
- All that the page shows and does. Page tests work it by mouse, touch and keys, and read back its
  figures and sample pixels of the shield. They read a crate's gauge, and its fate on deck, both at
  its limit and a hair past it. They drag from on and beside each valve, tap each screen's buttons with
  another finger down, and measure the valves in seventeen windows. Touch is only emulated.

The flames, the sky and the parachutes were checked only by eye. Tests check when the roar and the
tunes of the flight are asked for, but not how they sound.

## The code

It's all in site/src. rules/ is the simulation, in whole numbers and with no vars or views. draw/
paints the canvas, and views/ has the screens. game.stet holds the state and the clock, and the
files beside it handle input, dousing, the replay and sound. A recording keeps all 2,701 moments,
which take about 10 MB, so going to one needs no simulation. Draw a new button with views/button.stet,
since a bare one misses a tap while another finger is down.

The page uses Stet's look, icons, dialog and shortcuts. It leaves out toasts, because an alert has to
last exactly as long as its cause, and a toast goes when it times out or is dismissed. It leaves out
the shortcuts' help sheet too, since each key is written on its valve or gauge. The timeline is the
browser's own slider, since range_slider has two thumbs. A refused douse is no toast either, since its
reason belongs on the gauge.
