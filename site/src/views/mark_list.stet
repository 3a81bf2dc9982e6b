// The timeline's marks. Mishaps can come in the very same tick, so their buttons are spaced evenly,
// in two rows, and a line leads from each to its place on the timeline.
import icons { Icon }
import ../game
import ../replay
import ../rules/marks { Mark, Mishap, marks_of }
import ../rules/units { countdown_text, flight_ticks }
import ./button { Button }
import ./cargo { kind_icon }

fn mishap_icon(mishap: Mishap) -> icons.Drawing {
  match mishap {
    :trouble(:crack(_)) => icons.activity
    :trouble(:jam(_)) => icons.lock
    :trouble(:short_circuit) => icons.zap
    :first_hole => icons.flame
    :dry_tank => icons.droplet_off
    :loss(kind, _) => kind_icon(kind)
  }
}

pub view MarkList() {
  live marks = marks_of(game.recording)

  // How far each button is from the one before, in percent. It's twice that wide.
  live spacing = 100.0 / F64(@marks.size + 1)

  <div class="marks" role="group" aria-label="Marks">
    <svg viewBox="0 0 100 100" preserveAspectRatio="none" aria-hidden="true">
      for i, mark in @marks key i {
        (from, to) = (100.0 * F64(mark.tick) / F64(flight_ticks), F64(i + 1) * @spacing)
        <polyline
          points="{from},-18 {from},0 {to},18 {to},{if i % 2 == 0 { 30 } else { 70 }}"
          class.loss={mark.mishap is :loss(_, _)}
          class.chosen={replay.mark == mark}
        />
      }
    </svg>
    for i, mark in @marks key i {
      <MarkButton mark={mark} left={F64(i) * @spacing} width={2.0 * @spacing}/>
    }
  </div>
}

view MarkButton(mark: Mark, left: F64, width: F64) {
  <div class="place" style.left="{left}%" style.width="{width}%">
    <Button
      class="plain"
      class.loss={mark.mishap is :loss(_, _)}
      aria-label={mark.title()}
      aria-pressed={replay.mark == mark}
      on.press={replay.choose(mark)}
    >
      <Icon name={mishap_icon(mark.mishap)}/>
      <b>{countdown_text(mark.tick)}</b>
      <span class="name">{mark.mishap.title()}</span>
    </Button>
  </div>
}
