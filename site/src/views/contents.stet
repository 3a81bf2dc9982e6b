// What's in the crates. Until one is opened, the player has seen only its label.
import icons
import ../rules/crate { Kind }
import ../rules/mission { Mission }

pub data Contents { name: Text, picture: icons.Drawing, if_saved: Text, if_lost: Text }

fn Contents.new(name: Str, picture: icons.Drawing, if_saved: Str, if_lost: Str) -> Contents {
  Contents { name, picture, if_saved, if_lost }
}

pub fn contents_of(mission: Mission, kind: Kind) -> Contents {
  match mission {
    :orbit => from_the_station(kind)
    :moon => from_the_moon(kind)
    :mars => from_mars(kind)
  }
}

fn from_the_station(kind: Kind) -> Contents {
  match kind {
    :living => Contents(
      "Space zinnias",
      icons.flower,
      "In bloom, and puzzled by gravity.",
      "They'll make a fine potpourri.",
    )
    :food => Contents(
      "Orbit-aged chocolate",
      icons.candy,
      "It still snaps. One square is missing.",
      "Now one bar, shaped like a crate.",
    )
    :medical => Contents(
      "Insulin crystals",
      icons.gem,
      "Flawless, as they never grow on Earth.",
      "Half a year's growth, gone cloudy.",
    )
    :personal => Contents(
      "The station's guitar",
      icons.guitar,
      "Only the B string is out of tune.",
      "The glue let go. It's a kit again.",
    )
    :science => Contents(
      "Aurora negatives",
      icons.film,
      "Nine hundred frames of green fire.",
      "Nine hundred frames of brown fog.",
    )
    :hardware => Contents(
      "A retired robot",
      icons.bot,
      "It wakes, and asks for a chore.",
      "It says half of hello, and stops.",
    )
  }
}

fn from_the_moon(kind: Kind) -> Contents {
  match kind {
    :living => Contents(
      "A moon-grown pine",
      icons.tree_pine,
      "Six times too tall, and proud of it.",
      "At least the cabin smells lovely.",
    )
    :food => Contents(
      "Crater-ice sorbet",
      icons.ice_cream_cone,
      "Lemon, with four-billion-year-old water.",
      "The world's costliest lemonade.",
    )
    :medical => Contents(
      "A printed heart",
      icons.heart_pulse,
      "A helicopter is already waiting.",
      "They'll start printing another tonight.",
    )
    :personal => Contents(
      "Wax-sealed letters",
      icons.mail,
      "Forty letters home. One is a proposal.",
      "Forty letters, sealed to each other.",
    )
    :science => Contents(
      "Far-side recordings",
      icons.cassette_tape,
      "The quietest sky that anyone has heard.",
      "Quieter still, now that they're blank.",
    )
    :hardware => Contents(
      "A camera left in 1969",
      icons.camera,
      "The shutter fires on the first try.",
      "Decades on the Moon, and then this.",
    )
  }
}

fn from_mars(kind: Kind) -> Contents {
  match kind {
    :living => Contents(
      "Something from the brine",
      icons.microscope,
      "Under the lens, it divides.",
      "We may never know if we were alone.",
    )
    :food => Contents(
      "The first Martian wine",
      icons.wine,
      "Red, of course. Notes of rust.",
      "The first Martian vinegar.",
    )
    :medical => Contents(
      "The crew's blood samples",
      icons.test_tubes,
      "The next crew will be safer for these.",
      "Nine hundred needles, for nothing.",
    )
    :personal => Contents(
      "A crayon drawing",
      icons.palette,
      "A blue sunset, by the first Martian.",
      "It has become an abstract.",
    )
    :science => Contents(
      "A fossil, perhaps",
      icons.shell,
      "A tiny spiral. Nobody says a word.",
      "The clay has crumbled to red dust.",
    )
    :hardware => Contents(
      "An old rover's memory",
      icons.cpu,
      "It held one last picture of the stars.",
      "It keeps its last day to itself.",
    )
  }
}
