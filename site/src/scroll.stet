// Takes the page back to its top, where the header, the picture and the card show together. A view
// that has to show something else, such as a report's headline, scrolls to that itself.
import router

// A short screen may have been scrolled through a report or a result, or just to a button that took
// the focus. So each card that begins something calls this as it appears: either welcome, a round's
// lookout and the eye test's result. So do the roads' buttons, for a card that's already showing.
pub fn to_top() { Window.scroll("html", 0, 0) }

// After a reload, Stet restores the old scroll in spite of `to_top`. Going to the page's own
// address stops that, and adds nothing to the history.
task open_at_top {
  if safe_href(router.url) is some(here) { router.push(here) }
}
