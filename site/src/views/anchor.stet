// Keeps a pressed control where it is on the screen, while the panels round it change height. The
// browser tries that too, but with whatever it finds at the top of the window.
import browser
import page { Rect }

// The page can't scroll past either end. So if it would have to, "Which buses to take" or the whole
// dashboard stays this tall, until the next press.
pub var least_buses_height = 0.0
pub var least_dashboard_height = 0.0

fn box_of(selector: Str) -> Rect { page.rect(selector) else panic("it's always drawn") }

// Call this from the handler that makes the change. It's done before the browser shows anything.
pub action hold(selector: Text) {
  restart if running

  top = box_of(selector).y
  (@least_buses_height, @least_dashboard_height) = (0.0, 0.0)
  await next_draw()

  moved = box_of(selector).y - top
  scroll = window.scroll_y + moved
  dashboard = box_of(".dashboard")
  short_below = F64(window.inner_height) - (dashboard.y + dashboard.height - moved)
  if scroll < 0.0 {
    @least_buses_height = box_of(".buses").height - scroll
  } else if short_below > 0.0 {
    @least_dashboard_height = dashboard.height + short_below
  }

  await next_draw()
  window.scroll_to(window.scroll_x, max(scroll, 0.0))
}
