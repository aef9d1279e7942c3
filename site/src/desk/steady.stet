// The desk's pane, which never scrolls by itself while a card is open, since that would move the
// card's orders under the pointer. A browser has two ways of doing so, and steady.css stops both.
//
// First, it scrolls to make up for text that comes and goes. `overflow-anchor` turns that off.
//
// Second, if the pane is scrolled to its end and the Gazette gets shorter, the end comes up and
// everything slides down. So `.with-card::after` is an unseen prop, as tall as the pane, that
// stands just where the pane is scrolled to. The end can't come up past it. CSS can't tell where
// that is, so the `Scrolling` port hears each scroll, and the view passes it on as `--scrolled`.
import browser

// It's a port so that a test can do without Chromium.
pub port Scrolling {
  wait_for_scroll(element: HTMLElement) within forever -> scrolled(top: F64)
}

pub data ScrollEvents {}

pub ScrollEvents is Scrolling {
  fn wait_for_scroll(self, element: HTMLElement) -> Scrolling.wait_for_scroll {
    _ = await element.next_scroll()
    :scrolled(element.scroll_top)
  }
}

pub view SteadyPane(has_card: Bool, children: view()) {
  var pane: HTMLElement? = none
  var scrolled = 0.0

  task follow_scrolling {
    run while @pane is some(pane)

    while await Scrolling.wait_for_scroll(pane) is :scrolled(top) { @scrolled = top }
  }

  <aside class.with-card={has_card} style.--scrolled="{@scrolled}px" on.mount={@pane = element}>
    children()
  </aside>
}
