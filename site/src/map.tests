import test_tabs { BoundingBox, css, wait }
import ./helpers { convert, open_page }

with test_tabs

test "on a phone, all of Kingsferry's name is on the screen" {
  set_time_limit(5m)
  tab = open_page()
  width = each(390, 360)
  tab.resize(width, 800)
  wait(400ms)
  name = tab.bounding_box(css(".name", text: "Kingsferry"))
  expect name.x + name.width <= F64(width)
}

fn is_inside(box: BoundingBox, frame: BoundingBox) -> Bool {
  frame.x <= box.x
    and box.x + box.width <= frame.x + frame.width
    and frame.y <= box.y
    and box.y + box.height <= frame.y + frame.height
}

test "with the whole island in view, no name or count is cut off or covered, on any screen" {
  set_time_limit(10m)
  tab = open_page()

  // Given at this moment, these give counts to the towns along the south and east coasts.
  wait(600ms)
  for (from, to, gauge) in [
    ("Eastport", "Kingsferry", "narrow"),
    ("Pippin", "Lowmouth", "standard"),
    ("Kingsferry", "Lowmouth", "narrow"),
    ("Port Regent", "Pippin", "standard"),
  ] {
    convert(tab, from, to, gauge)
  }

  wait(40s)
  tab.click("Pause")
  expect tab.count(css(".waiting")) == 9 and tab.count(css(".stranded")) == 1
  for width in [320, 360, 390, 480, 546, 568, 600, 667, 740, 1024, 1920] {
    for height in [256, 320, 360, 480, 568, 800, 1080] {
      tab.resize(width, height)
      wait(400ms)
      map = tab.bounding_box(css("canvas"))
      words = tab.bounding_boxes(css(".name, .notes span"))
      buttons = tab.bounding_boxes(css(".map button:not(.name)"))
      spoiled = words.count(box => {
        not is_inside(box, map)
          or buttons.any(button => button.overlaps(box))
          or words.count(other => other.overlaps(box)) > 1
      })

      expect (width, height, spoiled) == (width, height, 0)
    }
  }
}

test "when the map is zoomed in, a name goes out of sight with its town" {
  set_time_limit(5m)
  tab = open_page()
  tab.resize(360, 800)
  tab.click("Zoom in")
  wait(400ms)
  expect tab.bounding_box(css(".name", text: "Kingsferry")).x > 360.0
}
