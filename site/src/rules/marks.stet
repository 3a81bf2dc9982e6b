// What went wrong in a flight, and when.
import ./crate { Cause, Kind }
import ./flight { Flight }
import ./flight_spec { has_felt_its_trouble, is_suffering }
import ./pipes { pipe_under }
import ./plan { Trouble }
import ./recording { Recording }
import ./units { countdown_text }

pub type Mishap = trouble(Trouble) | first_hole | dry_tank | loss(Kind, Cause)

// `tick` is the first moment that shows the mishap.
pub data Mark { tick: Int, mishap: Mishap }

// Someone who looks at this moment can see the mishap.
spec fn is_shown(mishap: Mishap, moment: Flight) -> Bool {
  match mishap {
    :trouble(trouble) => is_suffering(moment, trouble)
    :first_hole => moment.shield.hole_count() > 0
    :dry_tank => moment.plumbing.tank.left == 0
    :loss(kind, cause) => moment.crate(kind).lost_to == cause
  }
}

spec fn are_all_shown(marks: [Mark], recording: Recording) -> Bool {
  every mark in marks {
    0 < mark.tick < recording.moments.size and is_shown(mark.mishap, recording.moments[mark.tick])
  }
}

// The earliest come first.
pub fn marks_of(recording: Recording) -> List<Mark> {
  claim are_all_shown(result, recording)

  var marks = List<Mark>()
  for tick in 1..recording.moments.size {
    invariant are_all_shown(marks, recording)

    for mishap in mishaps_between(recording.moments[tick - 1], recording.moments[tick]) {
      marks.push(Mark { tick, mishap })
    }
  }

  marks
}

fn mishaps_between(earlier: Flight, now: Flight) -> List<Mishap> {
  proved require has_felt_its_trouble(now)
  claim every mishap in result { is_shown(mishap, now) }

  var mishaps = List<Mishap>()
  if now.trouble_due() is some(trouble) {
    has_hit_hole = trouble is :crack(id) and now.shield.tiles[id].is_burned_through()
    if not has_hit_hole { mishaps.push(:trouble(trouble)) }
  }

  if earlier.shield.hole_count() == 0 and now.shield.hole_count() > 0 { mishaps.push(:first_hole) }
  if earlier.plumbing.tank.left > 0 and now.plumbing.tank.left == 0 { mishaps.push(:dry_tank) }
  for i, crate in now.cabin.crates {
    if crate.lost_to is some(cause) and not earlier.cabin.crates[i].is_lost() {
      mishaps.push(:loss(crate.kind, cause))
    }
  }

  mishaps
}

pub fn Mishap.title(self) -> Text {
  match self {
    :trouble(:crack(tile)) => "Crack on {pipe_under(tile)?.title() else "the hub"}"
    :trouble(:jam(pipe)) => "{pipe.title()} stuck"
    :trouble(:short_circuit) => "Short circuit"
    :first_hole => "First hole"
    :dry_tank => "Tank ran dry"
    :loss(kind, _) => "{kind.label} lost"
  }
}

pub fn Mark.title(self) -> Text {
  title = "{@mishap.title()} at {countdown_text(@tick)}"
  if @mishap is :loss(_, cause) { "{title} to {cause.label}" } else { title }
}
