import test_tabs { css, wait }
import ./steps/playing { open_game, text_of }

with test_tabs

test "each try has new traffic, unless the address has a seed that's a number" {
  set_time_limit(120s)
  (address, is_repeated) = each(("/?seed=1", true), ("/?seed=banana", false), ("/", false))
  tab = open_game()
  tab.visit(address)
  wait(1s)
  [first, second] = ["Start", "Try again"].map(button => {
    tab.click(button)
    wait(37s)
    expect text_of(tab, ".report h2") == "Still on the grass"
    tab.bounding_boxes(css(".diagram polygon")).map(ribbon => (ribbon.x, ribbon.width))
  }) else panic("there are two tries")

  expect (first == second) == is_repeated
}
