// Keeps the keys working after a click on anything that isn't a control.
import browser

// What had the focus when the pointer was last pressed.
var held: Element? = none

// The focus is given back afterward, since preventing the press would stop text being selected.
// These listen on the document, to hear the page's margins too.
pub fn keep() {
  document.on_pointerdown(event => {
    @held = document.active_element

    // A disabled button would take the focus away, and swallow the mouseup.
    if event.target?.as<Element>()?.matches(":disabled") == true { event.prevent_default() }
  })

  document.on_mouseup(_ => give_back())

  // Neither of these is followed by a mouseup.
  document.on_contextmenu(_ => give_back())
  document.on_dragend(_ => give_back())
}

fn give_back() {
  is_on_control = document.active_element?.matches("button, input, summary") else false
  if not is_on_control and @held is some(element) { element.focus(prevent_scroll: true) }
}
