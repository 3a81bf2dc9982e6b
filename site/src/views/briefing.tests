import json
import test_tabs { css, open_tab, role, wait }
import ../helpers { clock, coolant, fly_to_the_end, land_after_circling, start_flight }
import ../rules/records { Landing, Records }

test "the chosen mission starts fresh, whatever happened during the briefing" with test_tabs {
  (title, units) = each(("Milk Run", "3,600"), ("Lunar Skip", "3,200"), ("Mars Express", "3,000"))
  tab = open_tab("/")
  tab.set_frame_rate(5)
  tab.click(css(".mission", showing: title))
  tab.press("a")
  wait(2s)
  tab.click("Begin reentry")
  expect tab.texts(css("h1")) == [title] and clock(tab) == "9:00"
  expect coolant(tab) == "{units} left, 0 spent"
  expect tab.count(css(".valve[aria-pressed=false]")) == 10
}

test "a landing is remembered on its mission's card, even after a reload" with test_tabs {
  set_time_limit(480s)
  (tab, _) = land_after_circling()
  tab.reload()
  expect tab.texts(css(".best")) == ["Best: 4 of 6, with 900 coolant left"]
  expect tab.has_text(css(".mission", showing: "Milk Run"), "Best")
}

test "a poor landing keeps the bests that another tab saved during the flight" with test_tabs {
  set_time_limit(240s)
  tab = start_flight()
  others = Records {
    landings: [
      Landing { mission: :orbit, saved: 1, coolant_left: 0 },
      Landing { mission: :mars, saved: 5, coolant_left: 70 },
    ],
  }

  tab.store(:local, "records", json.encode(others), is_heard: false)
  fly_to_the_end(tab)
  expect tab.is_visible("Skip")
  tab.reload()
  expect tab.texts(css(".best"))
    == ["Best: 1 of 6, with 0 coolant left", "Best: 5 of 6, with 70 coolant left"]
}
