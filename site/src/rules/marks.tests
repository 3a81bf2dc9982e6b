import ./alerts { alerts_of }
import ./flying { flown, fly_on }
import ./mission { Mission }

fn titles(recording: Recording) -> List<Text> {
  marks_of(recording).map(mark => "{countdown_text(mark.tick)} {mark.mishap.title()}")
}

test "an untouched flight 7 has twelve marks" {
  recording = flown([])
  expect titles(recording) == [
    "7:58 Crack on Main C", "7:09 First hole", "7:01 Living lost", "6:45 Food lost",
    "6:37 Branch 6 stuck", "5:49 Medical lost", "5:35 Personal lost", "5:15 Science lost",
    "4:56 Short circuit", "4:55 Hardware lost", "3:32 Crack on Branch 5", "2:38 Crack on Branch 5",
  ]
  expect recording.flight.cabin.crates.filter_map(crate => crate.lost_to)
    == [:own_tiles, :own_tiles, :cabin_air, :cabin_air, :cabin_air, :cabin_air]
}

test "the tank is marked once, in the tick that spends its last unit" {
  var recording = flown([], down_to: (8, 0))
  fly_on(edit recording, [:press(:main_a), :press(:main_b), :press(:main_c), :press(:cabin)])
  expect marks_of(recording).filter(mark => mark.mishap == :dry_tank).map(mark => mark.tick)
    == [300 + 3600 / 4]
}

test "a douse has no mark of its own, but the tank that it empties has one" {
  var recording = flown([:main_a, :branch_1, :main_b, :branch_3, :cabin], down_to: (6, 38))
  expect recording.flight.plumbing.tank.left == 50
  earlier = titles(recording)
  expect recording.douse(:hardware) == :doused
  for _ in 0..3 { recording.advance() }
  expect titles(recording) == earlier + ["6:38 Tank ran dry"]
}

test "each trouble has a mark and an alarm, but for a crack on a hole, and each loss has a mark" {
  set_time_limit(120s)
  mission = each(Mission.all)
  recording = flown([:cabin], mission: mission, seed: each(0..8))
  marks = marks_of(recording)
  on_holes = recording.moments.count(
    moment => moment.trouble_due() is some(:crack(id)) and moment.shield.tiles[id].thickness == 0
  )
  expect marks.count(mark => mark.mishap is :trouble(_)) == mission.trouble_count - on_holes
  for mark in marks {
    :trouble(trouble) = mark.mishap else continue
    alerts = alerts_of(recording.moments[mark.tick])
    expect match trouble {
      :crack(id) => alerts.any(alert => alert is :crack(pipe) and pipe.first <= id < pipe.end)
      :jam(pipe) => alerts.any(alert => alert is :stuck(stuck, _) and stuck == pipe)
      :short_circuit => alerts.has(:short_circuit)
    }
  }

  // A loss is marked at the time that the deck gives.
  for kind in Kind.all {
    losses = marks.filter(mark => mark.mishap is :loss(lost, _) and lost == kind)
    expect losses.size <= 1 and losses.first()?.tick == recording.lost_at(kind)
  }
}

test "a crack that falls on a hole has no mark" {
  first = marks_of(flown([], seed: 1)).map(mark => mark.title())
  expect first.size == 11
  expect first[0] == "Crack on Main A at 7:58" and first[10] == "Crack on Branch 1 at 3:40"
  cracks = marks_of(flown([], seed: 4)).filter(mark => mark.mishap is :trouble(:crack(_)))
  expect cracks.map(mark => mark.title())
    == ["Crack on Main A at 7:42", "Crack on Branch 2 at 2:32"]
}
