// The last screen, on the recovery ship's deck.
import ../draw/scars { Lens }
import ../game
import ../inspection
import ../on_screen
import ../pacing
import ../replay
import ../rules/pipes { pipe_under }
import ../rules/tile { Tile }
import ../rules/units { millimeters_text, whole_degrees }
import ./button { Button }
import ./cargo { CrateMarkers }
import ./unpacking { Unpacking }

pub view Recovery() {
  <div class="screen recovery">
    <header class="panel">
      <h1>{on_screen.flight.mission.title}</h1>
      if game.recording.is_practice { <span class="tag">"Practice"</span> }
      <div class="choices">
        <Button on.press={replay.open(pacing.pace)}>"Watch the flight"</Button>
        <Button on.press={game.start_over()}>"Fly it again"</Button>
        <Button on.press={game.return_to_briefing()}>"Missions"</Button>
      </div>
    </header>
    <div
      id="stage"
      role="application"
      tabindex="0"
      aria-label="The scarred shield. The arrow keys choose a tile."
      on.pointerdown={inspection.point_at(event)}
      on.pointermove={inspection.point_at(event)}
      on.keydown={inspection.follow_arrow(event)}
    >
      <CrateMarkers crates={inspection.opened_crates} shows_heat={false}/>
    </div>
    <div class="reports"><TileReport/><FlightReport/></div>
    <Unpacking/>
  </div>
}

fn verdict(tile: Tile) -> Str {
  if tile.is_burned_through() { return "Burned through" }
  match tile.condition {
    :sound => "In one piece"
    :cracked(_) => "Cracked"
    :sealed => "Crack sealed"
  }
}

view TileReport() {
  live tile = on_screen.flight.shield.tiles[inspection.tile]

  <section class="panel tile-report">
    <h2>"Tile {inspection.tile + 1}"</h2>
    <dl aria-live="polite">
      <Figure name="Left">{millimeters_text(@tile.thickness)}</Figure>
      <Figure name="Peak">"{whole_degrees(@tile.peak).with_commas()}°"</Figure>
      <Figure name="State">{verdict(@tile)}</Figure>
      <Figure name="Pipe">{pipe_under(inspection.tile)?.title() else "None"}</Figure>
    </dl>
    <small>"Point at any tile to measure it."</small>
  </section>
}

view FlightReport() {
  live tank = on_screen.flight.plumbing.tank

  <section class="panel flight-report">
    <h2>"Whole shield"</h2>
    <dl>
      <Figure name="Average left">
        {millimeters_text(on_screen.flight.shield.average_thickness())}
      </Figure>
      <Figure name="Holes">{on_screen.flight.shield.hole_count()}</Figure>
      <Figure name="Coolant spent">{@tank.spent.with_commas()}</Figure>
      <Figure name="Coolant left">{@tank.left.with_commas()}</Figure>
    </dl>
    <div class="segmented" role="group" aria-label="Show">
      for lens in Lens.all {
        <Button aria-pressed={inspection.lens == lens} on.press={inspection.look_through(lens)}>
          {lens.label}
        </Button>
      }
    </div>
  </section>
}

view Figure(name: Str, children: view()) {
  <div class="figure"><dt>{name}</dt><dd>children()</dd></div>
}
