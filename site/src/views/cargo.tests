import test_tabs { css, wait }
import ../helpers { start_flight }

test "on a phone, each gauge names its valves, and a loss moves nothing" with test_tabs {
  set_time_limit(240s)
  tab = start_flight()
  tab.resize(390, 800)
  expect tab.texts(css(".cargo small"))
    == ["C", "B", "C + 5", "C + 6", "A + 1", "B + 3"].map(route => "Cooled by {route}")
  parts = css("#stage, section.panel, [role=log], .cargo li, .cargo small")
  places = tab.bounding_boxes(parts)

  tab.click("6×")
  for (time, lost) in [(25s, 2), (25s, 6)] {
    wait(time)
    expect tab.count(css(".cargo .lost")) == lost and tab.bounding_boxes(parts) == places
    figures = tab.bounding_boxes(css(".reading"))
    gauges = tab.bounding_boxes(css(".cargo li"))
    for i, name in tab.bounding_boxes(css(".cargo b")) {
      expect name.x + name.width + 4.0 < figures[i].x
      expect figures[i].x + figures[i].width <= gauges[i].x + gauges[i].width
    }
  }
}
