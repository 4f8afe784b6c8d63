// Narrow screens, with the longest names that are allowed.
import test_tabs { BoundingBox, BrowserTab, css }
import server/scenarios
import ./household { gathered_as }
import ./main { play }

with scenarios, test_tabs

fn is_inside(inner: BoundingBox, outer: BoundingBox) -> Bool {
  outer.x <= inner.x
    and inner.x + inner.width <= outer.x + outer.width
    and outer.y <= inner.y
    and inner.y + inner.height <= outer.y + outer.height
}

test "a long name leaves the home screen's card readable, and stays in the button that runs a list" {
  play(() => {
    name = each(Text("Alexandra Montgomery-Richardson"), "W".repeat(100))
    home = gathered_as("Ann", name, "Cy")
    home.list([("Oven", 60), ("Sink", 10)])
    home.wish(home.bo, ["Sink"])
    home.ann.send(home.opening())
    home.ann.send(home.picking("Oven"))
    (start, draft, title) = (home.ann.open_tab("/"), home.tab_for(home.ann), css(".summary h2"))
    expect start.texts(title) == ["Spring clean"] and start.is_visible("{name}'s pick")
    one_line = start.bounding_box(title).height
    for width in [320, 360, 390] {
      for tab in [start, draft] {
        tab.resize(width, 800)
        expect not tab.overflows_horizontally(css("html"))
      }

      expect start.bounding_box(title).height <= one_line
      words = draft.bounding_box(css(".banner button > span"))
      expect is_inside(words, draft.bounding_box("Run {name}'s wish list"))
    }
  })
}
