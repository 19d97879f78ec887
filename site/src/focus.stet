// Keeps the keys working after a click. That takes two ways, since neither would do for everything.
//
// A press on anything marked `data-takes-no-focus` is prevented, so the focus never moves. That's
// for Slow, Sound and the roads' buttons, which would otherwise keep it and be pressed again by
// Space. It's also for the picture, whose press brings a question that has to keep the focus.
//
// Anywhere else, preventing the press would stop text being selected. So the focus is allowed to
// go, and is given back afterward unless a control has taken it.
import browser

// What had the focus when the pointer was last pressed.
var held: Element? = none

// These listen on the document, to hear the page's margins too.
pub fn keep() {
  document.on_mousedown(event => {
    if event.target?.as<Element>()?.closest("[data-takes-no-focus]") is not none {
      event.prevent_default()
    }
  })

  document.on_pointerdown(event => {
    @held = document.active_element

    // A disabled button would take the focus away, and swallow the mouseup.
    if event.target?.as<Element>()?.matches(":disabled") == true { event.prevent_default() }
  })

  document.on_mouseup(_ => give_back())

  // Neither of these is followed by a mouseup.
  document.on_contextmenu(_ => give_back())
  document.on_dragend(_ => give_back())
}

fn give_back() {
  is_on_control = document.active_element?.matches("button, input, summary") else false
  if not is_on_control and @held is some(element) { element.focus(prevent_scroll: true) }
}
