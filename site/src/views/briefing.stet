// The first screen, which explains the game and offers its missions.
import icons { Icon }
import ../game
import ../logbook
import ../on_screen
import ../rules/mission { Mission }
import ../sound
import ./button { Button }
import ./cargo { CrateMarkers }
import ./instruments { FireProfile }

table blurb(mission: Mission) -> Str {
  :orbit => "Down from the station. Start here."
  :moon  => "Two dives, and one breath between."
  :mars  => "The worst comes when you're thinnest."
}

fn begin() {
  sound.wake()
  game.launch()
}

pub view Briefing() {
  <div class="screen briefing">
    <div id="stage"><CrateMarkers crates={on_screen.flight.cabin.crates}/></div>
    <div class="words">
      <h1>"Nine Minutes " <span>"of Fire"</span></h1>
      <p class="lead">"Six sealed crates are falling home behind forty millimeters of shield."</p>
      <Lessons/>
      <div class="missions" role="group" aria-label="Mission">
        for mission in Mission.all { <MissionCard mission={mission}/> }
      </div>
      <Button class="primary begin" autofocus on.press={begin()}>"Begin reentry"</Button>
    </div>
  </div>
}

pub view Lessons() {
  <ul class="lessons">
    <li>
      <span class="fire"><Icon name={icons.flame}/></span>
      <p>
        <b>"Drag the fire"</b> " onto fresh tiles. They shrink as they char, and never grow back."
      </p>
    </li>
    <li>
      <span class="coolant"><Icon name={icons.droplets}/></span>
      <p>
        <b>"Open valves"</b>
        " to cool a patch, and shut them to save coolant. A numbered branch needs its lettered main open too."
      </p>
    </li>
    <li>
      <span class="cargo"><Icon name={icons.package}/></span>
      <p>
        <b>"Keep each crate within its limit."</b>
        " Thin or cracked tiles let heat through to it. As a last resort, press its gauge to douse it."
      </p>
    </li>
  </ul>
}

view MissionCard(mission: Mission) {
  <Button
    class="plain panel mission"
    aria-pressed={game.mission == mission}
    on.press={game.choose(mission)}
  >
    <FireProfile mission={mission}/>
    <b>{mission.title}</b>
    <small>{blurb(mission)}</small>
    if logbook.bests.best(mission) is some(best) {
      <small class="best">
        "Best: {best.saved} of 6, with {best.coolant_left.with_commas()} coolant left"
      </small>
    }
  </Button>
}
