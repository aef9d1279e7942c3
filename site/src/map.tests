import test_tabs { css, wait }
import ./helpers { open_desk }

with test_tabs

test "on a phone, all of Kingsferry's name is on the screen" {
  set_time_limit(5m)
  tab = open_desk()
  width = each(390, 360)
  tab.resize(width, 800)
  wait(400ms)
  name = tab.bounding_box(css(".name", text: "Kingsferry"))
  expect name.x + name.width <= F64(width)
}
