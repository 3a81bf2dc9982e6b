import test_tabs { BrowserTab, TestColor, css }
import ./rules/point { Point }

// Where a place on the shield is, in pixels from the stage's corner.
fn on_stage(tab: BrowserTab, place: Point) -> (F64, F64) {
  width = tab.bounding_box(css("#stage")).width
  (width * (0.5 + F64(place.x) / 11_400.0), width * (0.5 + F64(place.y) / 11_400.0))
}

pub fn color_at(tab: BrowserTab, place: Point) -> TestColor {
  (stage, canvas) = (tab.bounding_box(css("#stage")), tab.bounding_box(css("canvas")))
  (x, y) = on_stage(tab, place)
  tab.color_at(css("canvas"), stage.x - canvas.x + x, stage.y - canvas.y + y)
}

// This looks a little off the tile's center, where its pipe doesn't hide it.
pub fn is_blazing(tab: BrowserTab, tile: Point) -> Bool {
  color = color_at(tab, Point { x: tile.x, y: tile.y - 220 })
  color.r > 230 and color.g > 120
}
