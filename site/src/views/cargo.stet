// The crates in flight: a gauge for each, and a marker where it sits behind the shield.
import icons { Icon }
import widgets/shortcuts { KeyCaps }
import ../dousing
import ../draw/frame { stage_percent }
import ../draw/vector { Vector }
import ../game
import ../on_screen
import ../press { Presses }
import ../rules/crate { Crate, Kind }
import ../rules/douse { Outcome, douse_cost }
import ../rules/units { whole_degrees }
import ./button { Pressable }
import ./instruments { Bar }

pub table kind_icon(kind: Kind) -> icons.Drawing {
  :living   => icons.sprout
  :food     => icons.utensils
  :medical  => icons.cross
  :personal => icons.heart
  :science  => icons.flask_conical
  :hardware => icons.wrench
}

pub view CargoGauges() {
  <section class="panel cargo">
    <h2>"Cargo"<span>"Now / limit"</span></h2>
    <ul>
      for crate in on_screen.flight.cabin.crates key crate.kind { <CrateGauge crate={crate}/> }
    </ul>
  </section>
}

view CrateGauge(crate: Crate) {
  live degrees = whole_degrees(crate.temperature)
  live notice = dousing.notices.get(crate.kind)

  <li class.in-danger={crate.is_in_danger()} class.lost={crate.is_lost()}>
    <span class="marker">
      <Icon name={kind_icon(crate.kind)}/>
      <span class="gauge-key"><KeyCaps keys={dousing.key_of(crate.kind)}/></span>
    </span>
    <p><b>{crate.kind.label}</b><span class="reading">"{@degrees}/{crate.kind.limit}°"</span></p>
    <Bar amount={@degrees} whole={crate.kind.limit}/>
    <small class.covered={@notice is not none}>
      if crate.is_lost() {
        "Lost. It reached {whole_degrees(crate.peak)}°"
      } else {
        "Cooled by {crate.bay.pipe.route()}"
      }
    </small>
    <div class="notice" aria-live="polite">
      if @notice is some(notice) {
        <span
          key={notice.press}
          class={if notice.outcome == :doused { "splash" } else { "refusal" }}
        >
          {describe(notice.outcome, crate)}
        </span>
      }
    </div>
    <DouseButton kind={crate.kind}/>
  </li>
}

// It lies over the whole of its gauge.
view DouseButton(kind: Kind) {
  var presses = Presses(:gauge)

  <Pressable
    class="plain douse"
    disabled={game.phase == :watching}
    aria-label="Douse {kind.label}"
    presses={edit @presses}
    on.press={dousing.douse(kind)}
  />
}

fn describe(outcome: Outcome, crate: Crate) -> Text {
  match outcome {
    :doused => "Doused"
    :already_lost => "Too late: already lost"
    :too_little_coolant => "Needs {douse_cost} coolant"
    :pipe_shut => "Pipe shut: open {crate.bay.pipe.route()}"
  }
}

pub view CrateMarkers(crates: [Crate], shows_heat: Bool = true) {
  for crate in crates key crate.kind {
    place = Vector.at(crate.bay.center())
    percent = (100 * whole_degrees(crate.temperature) / crate.kind.limit).clamp(0, 100)
    <span
      class="pinned marker"
      class.in-danger={shows_heat and crate.is_in_danger()}
      class.lost={crate.is_lost()}
      style.left="{stage_percent(place.x)}%"
      style.top="{stage_percent(place.y)}%"
    >
      <Icon name={kind_icon(crate.kind)}/>
      if shows_heat { <span class="level" style.height="{percent}%"></span> }
    </span>
  }
}
