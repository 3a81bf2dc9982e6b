# Nine Minutes of Fire

A game on a 2D canvas. Six sealed crates are falling home behind a shield of 85 tiles. Roll fresh
shield into the heat, and share out the coolant as cracks, stuck valves and cabin alarms appear.
After splashdown, measure the scars and open each crate to see what survived.

It's written in Stet, whose pages are experimental. It has been tried only in Chromium.

    stet run --watch    # serves the page, and prints its address
    stet prove
    stet test           # the page tests need Chromium

## How to play

- **Drag the fire**, or use the arrow keys. A tile shrinks as it chars, and a thin one lets heat
  through to the crate behind it. Holes heat the cabin, and so does fire outside the dotted ring.
- **Press a valve**, or the key that's written on it. Mains A, B and C each feed two numbered
  branches, and 0 chills the cabin. Each running pipe spends five units in a second of flight.
- **A crack** seals after six seconds of coolant while its tile isn't charring. **A stuck valve**
  comes free after forty seconds, and each press takes five off that.
- **P** pauses and shows the help, and **M** mutes. The nine minutes pass in three, or choose 1× or 6×.

There are three missions, and the browser remembers your best landing on each. The stowage and the
troubles differ each time, unless you fly it again, or add a number to the address, as in `?flight=7`.

## What's proved

These hold for every tick of a flight, however it's steered and whichever valves are pressed. The
claims are in site/src/rules/flight.stet and the files that it imports, and cover calls that return.

- **A tile never regains thickness.**
- **Coolant spent plus coolant left equals the whole number of units at the start.** None comes back.
- **A crate is lost when its own temperature passes its limit, and never otherwise.** That's judged
  in the whole degrees that its gauge is given. It starts safe, and once it's lost it stays lost.
- **A closed pipe cools nothing beyond it.** Each tile beyond a closed valve ends the tick at just
  the temperature that it would have with no coolant in that tick. It still trades heat with its
  neighbors. While the chiller is shut, pumping coolant doesn't touch the cabin.

It's also proved that every pipe with an open path is pumped while there's coolant to spare, at one
unit each, and that coolant leaves a tile warmer than it came, if the tile was at least a degree hotter.

## What's only tested

- Which tiles each pipe runs under, and which main feeds it. The proofs take that map as given.
- That an open pipe spares its tiles, that warmed coolant is what reaches the next tile, and that
  heat spreads sideways.
- How heat reaches a crate, and the cracks, stuck valves, alarms and records.
- The balance. On eight flights of each mission, an autopilot saves at least four crates and
  sometimes all six, while doing nothing saves none.
- All that the page shows and does. Page tests work it by mouse, touch and keys, and read back its
  figures and sample pixels of the shield.

The flames, the sky and the parachutes were checked only by eye. No test hears the sound.

## The code

It's all in site/src. rules/ is the simulation, in whole numbers and with no vars or views. draw/
paints the canvas, and views/ has the screens. game.stet holds the state and the clock, and the
files beside it handle input and sound.

The page uses Stet's look, icons, dialog and shortcuts. It leaves out toasts, because an alert has to
last exactly as long as its cause, and a toast goes when it times out or is dismissed. It leaves out
the shortcuts' help sheet too, since each valve's key is written on the valve.
