// The screen on which the capsule is flown.
import icons { Icon }
import ../game
import ../on_screen
import ../pacing
import ../replay
import ../sound
import ../steering
import ./alert_list { AlertList }
import ./button { Button }
import ./cargo { CargoGauges, CrateMarkers }
import ./instruments { CabinGauge, CoolantGauge, Countdown }
import ./recorder { PlayButtons, Recorder }
import ./valves { ShieldValves }

pub view Cockpit() {
  <div class="screen cockpit" class.watching={game.phase == :watching}>
    <header class="panel"><h1>{on_screen.flight.mission.title}</h1><Countdown/><Controls/></header>
    <div id="stage">
      <div
        class="grip"
        on.pointerdown={steering.grab(event)}
        on.pointermove={steering.drag(event)}
        on.pointerup={steering.let_go(event)}
        on.pointercancel={steering.let_go(event)}
      ></div>
      <CrateMarkers crates={on_screen.flight.cabin.crates}/>
      <ShieldValves/>
      if game.recording.is_practice { <span class="tag practice">"Practice"</span> }
      if game.phase == :watching { <span class="tag replay">"Replay"</span> }
    </div>
    <div class="left"><CoolantGauge/><CabinGauge/><AlertList/></div>
    <div class="right"><CargoGauges/></div>
    if game.phase == :watching { <Recorder/> }
  </div>
}

view Controls() {
  <div class="controls">
    if game.phase == :watching {
      <Speed chosen={replay.pace} on.choose={replay.set_pace(value)}/>
      <PlayButtons/>
    } else {
      <Speed chosen={pacing.pace} on.choose={pacing.set_pace(value)}/>
      <Button
        class="ghost icon"
        aria-label="Mute"
        aria-pressed={sound.is_muted}
        on.press={sound.toggle()}
      >
        <Icon name={if sound.is_muted { icons.volume_x } else { icons.volume_2 }}/>
      </Button>
      <Button class="ghost icon" aria-label="Pause" on.press={game.pause()}>
        <Icon name={icons.pause}/>
      </Button>
    }
  </div>
}

view Speed(chosen: Int, on.choose: Int) {
  <div class="segmented" role="group" aria-label="Speed">
    for pace in [1, 3, 6] {
      <Button aria-pressed={pace == chosen} on.press={on.choose(pace)}>"{pace}×"</Button>
    }
  </div>
}
