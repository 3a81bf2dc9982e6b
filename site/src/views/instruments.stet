// The clock, the coolant gauge and the cabin's thermometer.
import ../on_screen
import ../rules/cabin { alarm_degrees }
import ../rules/mission { Mission }
import ../rules/units { clock_text, countdown_text, flight_ticks, whole_degrees }
import ./valves { ValveButton }

pub view Countdown() {
  <div class="countdown">
    <p>
      <strong role="timer">{countdown_text(on_screen.flight.tick)}</strong>
      <small>"of fire left"</small>
    </p>
    <FireProfile mission={on_screen.flight.mission} tick={on_screen.flight.tick}/>
  </div>
}

// How fierce the fire will be from start to end, with the part that's been flown dimmed.
pub view FireProfile(mission: Mission, tick: Int = 0) {
  <svg
    viewBox="0 0 {flight_ticks} 100"
    preserveAspectRatio="none"
    role="img"
    aria-label="The fire's strength over the flight"
  >
    for from in 0..flight_ticks by 45 {
      strength = max(mission.fire_at(from), 4)
      <rect
        x={from}
        y={100 - strength}
        width="31"
        height={strength}
        class.flown={from < tick}
        fill="hsl({52 - strength / 2} 100% 60%)"
      />
    }
  </svg>
}

pub view CoolantGauge() {
  live tank = on_screen.flight.plumbing.tank
  live running = on_screen.flight.running.size

  <section class="panel gauge coolant">
    <h2>"Coolant"</h2>
    <p>
      <strong>{@tank.left.with_commas()}</strong>
      <small>" left, {@tank.spent.with_commas()} spent"</small>
    </p>
    <Bar amount={@tank.left} whole={@tank.capacity}/>
    <small class="note">
      if @tank.left == 0 {
        "The tank is dry"
      } else if @running == 0 {
        "No pipes running"
      } else {
        "{@running.with_noun("pipe", "pipes")} running, dry in {clock_text(@tank.left.ceil_div(@running))}"
      }
    </small>
  </section>
}

pub view CabinGauge() {
  live degrees = whole_degrees(on_screen.flight.cabin.air)

  <section class="panel gauge cabin" class.in-danger={on_screen.flight.cabin.is_too_hot()}>
    <h2>"Cabin air"</h2>
    <p><strong>"{@degrees}°"</strong></p>
    <Bar amount={@degrees} whole={alarm_degrees}/>
    <small class="note">"Alarm above {alarm_degrees}°"</small>
    <div class="chiller"><ValveButton pipe={:cabin}/><small>"Chiller"</small></div>
  </section>
}

pub view Bar(amount: Int, whole: Int) {
  <div class="bar"><div style.width="{(100 * amount / whole).clamp(0, 100)}%"></div></div>
}
