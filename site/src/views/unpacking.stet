// The crates on deck, which the player opens one by one.
import icons { Icon }
import ../game
import ../inspection
import ../on_screen
import ../rules/crate { Crate }
import ../rules/units { countdown_text, whole_degrees }
import ./button { Button }
import ./cargo { kind_icon }
import ./contents { contents_of }

table remark(saved: Int) -> Str {
  0     => "The capsule, at least, floats."
  1..=2 => "The deck crew is being very kind about it."
  3..=4 => "Somebody will be glad that you tried."
  5     => "So nearly perfect."
  else  => "A perfect delivery."
}

pub view Unpacking() {
  live crates = on_screen.flight.cabin.crates
  live sealed = @crates.size - inspection.opened.size
  live saved = on_screen.flight.cabin.saved_count()

  <section class="panel unpacking">
    <p role="status">
      if @sealed > 0 {
        <b>"Open the crates."</b>
        " {@sealed} still sealed."
      } else {
        <b>"{@saved} of {@crates.size} survived."</b>
        " {remark(@saved)}"
      }
    </p>
    for crate in @crates key crate.kind { <CrateOnDeck crate={crate}/> }
  </section>
}

view CrateOnDeck(crate: Crate) {
  live is_open = inspection.opened.has(crate.kind)

  <Button
    class="plain crate"
    class.lost={crate.is_lost()}
    aria-expanded={@is_open}
    aria-label={if @is_open { none } else { "Open the {crate.kind.label} crate" }}
    on.press={inspection.open(crate.kind)}
  >
    if @is_open { <Inside crate={crate}/> }
    <span class="lid" aria-hidden="true">
      <span><Icon name={kind_icon(crate.kind)}/>{crate.kind.label}</span>
    </span>
  </Button>
}

view Inside(crate: Crate) {
  live contents = contents_of(on_screen.flight.mission, crate.kind)

  <span class="picture"><Icon name={@contents.picture}/></span>
  <b>{@contents.name}</b>
  <small class="story">
    if crate.is_lost() { {@contents.if_lost} } else { {@contents.if_saved} }
  </small>
  if crate.lost_to is some(cause) and game.recording.lost_at(crate.kind) is some(tick) {
    <small class="cause">"Lost at {countdown_text(tick)} to {cause.label}"</small>
  }
  <small class="fate">
    if crate.is_lost() { "Peak" } else { "Saved: peak" }
    " {whole_degrees(crate.peak)}°, limit {crate.kind.limit}°"
  </small>
}
