import test_tabs { BoundingBox, css, open_tab, wait }
import ../helpers { open_link, party, point_at }
import ../rules/contest { Contest }

with test_tabs

test "two qualities' names in capitals don't run into each other" {
  tab = open_tab("/")
  tab.click("Edit")
  tab.type("Second quality", "GOOD WITH CHILDREN")
  tab.type("Third quality", "VALUE FOR MONEY AND WARMTH")
  labels = tab.bounding_boxes(css(".corner"))
  expect not labels[1].overlaps(labels[2])
}

test "the qualities' names stay apart and in the drawing, whatever their letters and length" {
  set_time_limit(120s)
  tab = open_tab("/")
  tab.click("Edit")
  frame = tab.bounding_box(css(".window"))
  for character in ["i", "m", "W", "Ж", "—"] {
    for length in [3, 12, 19, 32] {
      for field in ["First quality", "Second quality", "Third quality"] {
        tab.type(field, character.repeat(length))
      }

      expect tab.texts(css(".corner")) == List.filled(3, character.repeat(length))
      labels = tab.bounding_boxes(css(".corner"))
      expect not labels[1].overlaps(labels[2])
      expect labels.all(it => frame.x <= it.x and it.x + it.width <= frame.x + frame.width)
    }
  }
}

test "on a phone, each weight can be read beside its corner during a drag" {
  set_time_limit(120s)
  long = "W".repeat(32)
  tab = open_link(each(party, Contest { ..party, qualities: [long, long, long] }))
  expect not tab.is_visible(css(".reading"))
  tab.resize(390, 700)
  point_at(tab, 10.0, 10.0)
  tab.pointer_down()
  point_at(tab, 50.0, 20.0)
  expect tab.texts(css(".reading")) == ["50%", "30%", "20%"]
  names = tab.bounding_boxes(css(".corner"))
  for quality, box in tab.bounding_boxes(css(".reading")) {
    name = names[quality]
    expect 0.0 <= box.x and box.x + box.width <= 390.0 and box.height > 12.0
    expect 0.0 <= box.y and box.y + box.height <= tab.bounding_box(css(".exhibit")).y
    expect box.overlaps(BoundingBox {
      ..name,
      width: name.width + 10.0,
      height: name.height + 10.0,
    })
  }
}
