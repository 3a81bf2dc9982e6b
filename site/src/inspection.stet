// What the player is looking at after splashdown.
import ./draw/scars { Lens }
import ./game
import ./on_screen
import ./rules/crate { Kind }
import ./rules/honeycomb { TileId, centers, nearest_tile }
import ./rules/point { Point }
import ./steering

pub var tile: TileId = 0
pub var lens = Lens.scars
pub var opened = Set<Kind>()
pub live opened_crates = on_screen.flight.cabin.crates.filter(crate => @opened.has(crate.kind))

// The deck stays as it was while its flight is watched.
task start_afresh {
  restart on game.phase is :recovered | :watching

  @tile = 0
  @lens = :scars
  @opened = Set()
}

pub fn open(crate: Kind) { @opened.add(crate) }

pub fn look_through(chosen: Lens) { @lens = chosen }

pub fn point_at(event: PointerEvent) { @tile = nearest_tile(steering.place_of(event)) }

// Two of an arrow's steps are enough to reach the next tile.
pub fn follow_arrow(event: KeyEvent) {
  step = steering.arrow(event.key) else return
  event.prevent_default()
  here = centers[@tile]
  @tile = nearest_tile(Point { x: here.x + 2 * step.x, y: here.y + 2 * step.y })
}
