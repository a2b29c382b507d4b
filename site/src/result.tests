// The verdict's panel, and its button that goes on.
import test_tabs { css }
import ./pointers { click_middle, is_in_window }
import ./visits { after_namings, masked, open_ball, open_showdown, walkovers }

with test_tabs

test "Next dance is in reach, and not on top of the verdict, the controls or the chart" {
  set_time_limit(2m)
  (width, height) = each((360, 640), (390, 800), (820, 1100))
  tab = open_showdown([2, 7, 4, 6], "rrrrsss")
  tab.resize(width, height)
  button = tab.bounding_box("Next dance")
  expect is_in_window(button, width, height)
  for part in [".verdict", ".transport", ".chart", ".panel:has(.chart)"] {
    expect not button.overlaps(tab.bounding_box(css(part)))
  }

  click_middle(tab, button)
  expect tab.is_visible("Dance 2 of 7")
}

test "in any narrow window, the button covers no word or line, and stays in reach as you scroll" {
  set_time_limit(3m)
  (width, height) = each((320, 568), (360, 640), (720, 900), (721, 900), (844, 390), (1080, 800))
  tab = open_ball(after_namings(walkovers(each(0, 6)) + [masked([2, 7, 4, 6], "rrrrsss")]))
  tab.resize(width, height)

  // This looks at the showdown, and again once the thought bubbles are up.
  for _ in 0..2 {
    button = tab.bounding_box(css("aside button"))
    expect is_in_window(button, width, height)
    others = tab.bounding_boxes(css("h1, h2, p, li, svg, input, :is(header, .scene) button"))
    expect not others.any(other => other.overlaps(button))
    expect not tab.overflows_horizontally(css("html, header, aside button"))
    tab.press("right")
  }

  // A step fails if something else is on top of its target.
  for part in [".transport input", ".verdict", ".shares", ".chart", ".legend"] {
    tab.hover(css(part))
    expect is_in_window(tab.bounding_box(css("aside button")), width, height)
  }
}

test "the verdict's panel is no taller than what it holds" {
  tab = open_showdown([2, 7, 4, 6], "rrrrsss")
  tab.resize(each(390, 820, 1080), 1100)
  (panel, last) = (tab.bounding_box(css(".panel:has(.verdict)")), tab.bounding_box(css(".shares")))
  expect panel.y + panel.height - (last.y + last.height) < 20.0
}
