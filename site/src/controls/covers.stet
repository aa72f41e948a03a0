// Where the panels hide the valley, so that nothing is built unseen beneath them.
import browser

// The panels that stop a press. This has to agree with style.css, which lets the pointer through
// all the others.
const solid_panels = ".purse, .accounts, .toolbar, .toast"

pub fn is_pointer_on_panel(event: PointerEvent) -> Bool {
  is_under(solid_panels, event.client_x, event.client_y)
}

pub fn is_sight_behind_accounts() -> Bool {
  (width, height) = Window.size()
  is_under(".accounts", F64(width) / 2, F64(height) / 2)
}

// Whether this pixel of the window is in any element that matches the selector.
fn is_under(selector: Str, x: F64, y: F64) -> Bool {
  document.query_selector_all(selector).any(panel => {
    box = panel.get_bounding_client_rect()
    box.left <= x <= box.right and box.top <= y <= box.bottom
  })
}
