// Helpers for the page tests that go by places in the window.
import test_tabs { BoundingBox, BrowserTab, css }

pub type Pointer = mouse | finger

// Presses where this box was in the window, whatever is there by now.
pub fn press_down(tab: BrowserTab, box: BoundingBox, pointer: Pointer) {
  page = tab.bounding_box(css("html"))
  (x, y) = (box.x + box.width / 2.0 - page.x, box.y + box.height / 2.0 - page.y)
  match pointer {
    :mouse => {
      tab.point_at(css("html"), x, y)
      tab.pointer_down()
    }
    :finger => tab.finger_down(css("html"), x, y)
  }
}

pub fn let_go(tab: BrowserTab, pointer: Pointer) {
  match pointer {
    :mouse => tab.pointer_up()
    :finger => tab.finger_up()
  }
}

pub fn click_middle(tab: BrowserTab, box: BoundingBox, pointer: Pointer = :mouse) {
  press_down(tab, box, pointer)
  let_go(tab, pointer)
}

pub fn is_in_window(box: BoundingBox, width: Int, height: Int) -> Bool {
  0.0 <= box.x <= F64(width) - box.width and 0.0 <= box.y <= F64(height) - box.height
}
