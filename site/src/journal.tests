import test_tabs { css, wait }
import ./playing { cross_at, finish, open_game, text_of, watch }

with test_tabs

test "a road keeps its best stars through a reload and a worse round" {
  tab = open_game()
  watch(tab, 3500ms)
  tab.press("space")
  tab.type("Your guess", "-26")
  tab.press("enter")
  finish(tab)
  expect text_of(tab, ".stars .earned span")
    == "A clean crossing | In the middle half of an opening | A guess within 4 meters"
  tab.reload()
  wait(1s)
  cross_at(tab, 2500ms)
  expect text_of(tab, ".stars .earned span") == "A clean crossing"
  expect tab.is_visible("Dawn, 3 stars") and tab.is_visible("Morning, 0 stars")
}

test "a journal that makes no sense is set aside" {
  tab = open_game()
  tab.store(:local, "journal", `{"stars":{"dawn":2}}`)
  expect tab.is_visible("Dawn, 2 stars")
  tab.store(:local, "journal", `{"stars":{"dawn":99}}`)
  tab.reload()
  expect tab.is_visible("Dawn, 0 stars")
}

test "a round's stars are kept if another road is chosen as the ducklings reach the pond" {
  tab = open_game()
  watch(tab, 3500ms)
  tab.press("space")
  tab.type("Your guess", "-26")
  tab.press("enter")
  wait(5s)
  expect text_of(tab, ".roll-call p") == "0 waiting · 0 on the road · 6 across"
  tab.click("Morning, 0 stars")
  expect tab.texts(css("nav small"))[0] == "★★★"
}
