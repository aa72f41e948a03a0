// Nothing is built through the panels that cover the valley.
import shading { vec2 }
import test_tabs { css }
import ./purse { click, money, paused, toasts }

with test_tabs

test "letting go over the accounts or a button builds nothing, and the next click builds" {
  set_time_limit(5m)
  viewer = paused()
  tab = viewer.tab
  tab.click("Accounts")
  for tool in ["Lane", "Stack"] {
    tab.click(tool)
    before = money(tab)
    for (target, x, y) in [(css("canvas"), 130.0, 250.0), ("Hurry", 9.0, 9.0)] {
      viewer.point_at(vec2(560, 400))
      tab.pointer_down()
      tab.point_at(target, x, y)
      tab.pointer_up()
      expect money(tab) == before and before[0] == "3,140 pence" and toasts(tab) == []
    }
  }

  expect tab.texts(css(".stock dd"))[4] == "9,731"
  click(viewer, vec2(560, 400))
  expect money(tab)[0] == "2,140 pence" and tab.texts(css(".stock dd"))[4] == "10,181"
}

const in_the_way = "The accounts are in the way."

test "Enter builds nothing while the accounts hide the sight, and builds once they're closed" {
  set_time_limit(5m)
  var viewer = paused()
  tab = viewer.tab
  tab.resize(640, 360)
  tab.click("Accounts")
  for _ in 0..10 { viewer.press("shift+tab") }
  viewer.press("3 up enter")
  expect money(tab)[0] == "3,140 pence" and toasts(tab) == [in_the_way]

  tab.click("Accounts")
  tab.press_in(css("canvas"), "enter")
  expect money(tab)[0] == "2,140 pence" and toasts(tab) == [in_the_way]
}
