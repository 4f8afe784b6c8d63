// Narrow screens, with the longest names that are allowed.
import test_tabs { BoundingBox, BrowserTab, css }
import server/scenarios
import ./household { gathered_as }
import ./main { play }
import ./tour { Names, tour }

with scenarios, test_tabs

fn is_inside(inner: BoundingBox, outer: BoundingBox) -> Bool {
  outer.x <= inner.x
    and inner.x + inner.width <= outer.x + outer.width
    and outer.y <= inner.y
    and inner.y + inner.height <= outer.y + outer.height
}

test "a long name leaves the home screen's card readable, and stays in the button that runs a list" {
  play(() => {
    name = each(Text("Alexandra Montgomery-Richardson"), "W".repeat(100))
    home = gathered_as("Ann", name, "Cy")
    home.list([("Oven", 60), ("Sink", 10)])
    home.wish(home.bo, ["Sink"])
    home.ann.send(home.opening())
    home.ann.send(home.picking("Oven"))
    (start, draft, title) = (home.ann.open_tab("/"), home.tab_for(home.ann), css(".summary h2"))
    expect start.texts(title) == ["Spring clean"] and start.is_visible("{name}'s pick")
    one_line = start.bounding_box(title).height
    for width in [320, 360, 390] {
      for tab in [start, draft] {
        tab.resize(width, 800)
        expect not tab.overflows_horizontally(css("html"))
      }

      expect start.bounding_box(title).height <= one_line
      label = draft.bounding_box(css(".banner button > span"))
      expect is_inside(label, draft.bounding_box("Run {name}'s wish list"))
    }
  })
}

// The narrowest phone, and about the narrowest of each wider layout.
const widths = [320, 650, 970]

const words = "h1, h2, h3, p, dt, dd, strong, small, button, .badge, .total, .length, .rank, .what"

const boxes =
  "html, #notices, dialog, [role=menu], .card, .banner, .alert, .badge, .data-table, button"

// Returns each piece of text and its width, at every stop of the tour and on every size of screen.
fn measure(names: Names, tag: Str) -> List<(Text, F64)> {
  var measured = List<(Text, F64)>()
  tour(names, tag: tag, tab => {
    for width in widths {
      tab.resize(width, 800)
      expect not tab.overflows_horizontally(css(boxes))
      (texts, places) = (tab.texts(css(words)), tab.bounding_boxes(css(words)))
      expect texts.size == places.size
      for i, text in texts { measured.push(("{text}, at {width}", places[i].width)) }
    }
  })

  measured
}

const room_for_a_word = 85.0

test "no name spills out of any screen, or squeezes the words beside it" {
  set_time_limit(10m)
  play(() => {
    was = measure(Names { cleanup: "Autumn clean", person: "Al", job: "Floor" }, "1")
    (title, name) = ("W".repeat(60), "W".repeat(100))
    now = measure(Names { cleanup: title, person: name, job: title }, "2")
    expect now.size == was.size

    var squeezed = List<Text>()
    for i, (text, width) in now {
      least = if text.contains(title) { room_for_a_word } else { min(was[i].1, room_for_a_word) }
      if width + 1.0 < least { squeezed.push(text) }
    }

    expect squeezed == []
  })
}
