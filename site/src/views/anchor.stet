// Keeps a pressed control where it is on the screen, while the panels round it change height. The
// browser tries that too, but with whatever it finds at the top of the window.
//
// The page can't scroll past either end. So if it would have to, `Slack` makes up the height above
// the control, or `Main` the height below it, until the next press.
import browser
import page { Rect }

var least_slack_height = 0.0
var least_main_height = 0.0

// This is the last thing on the page, and has the controls in it.
pub view Main(children: view(), ...main) {
  <main id="anchor-main" style.min-height="{@least_main_height}px" ...>children()</main>
}

// This goes round a panel above the controls, which is stretched to fill it.
pub view Slack(children: view()) {
  <div id="anchor-slack" style.min-height="{@least_slack_height}px">children()</div>
}

fn box_of(selector: Str) -> Rect { page.rect(selector) else panic("it's always drawn") }

// Call this from the handler that makes the change. It's done before the browser shows anything.
pub action hold(selector: Text) {
  restart if running

  top = box_of(selector).y
  (@least_slack_height, @least_main_height) = (0.0, 0.0)
  await next_draw()

  moved = box_of(selector).y - top
  scroll = window.scroll_y + moved
  main = box_of("#anchor-main")
  short_below = F64(window.inner_height) - (main.y + main.height - moved)
  if scroll < 0.0 {
    @least_slack_height = box_of("#anchor-slack").height - scroll
  } else if short_below > 0.0 {
    @least_main_height = main.height + short_below
  }

  await next_draw()
  window.scroll_to(window.scroll_x, max(scroll, 0.0))
}
