// Ducklings and the Hedge: a game of judging when hidden traffic will arrive.
import icons { Icon }
import widgets/dialog
import widgets/shortcuts { Command }
import ./eye_test
import ./focus
import ./game
import ./journal
import ./slow
import ./sound
import ./views/diagram { Diagram }
import ./views/eye_test_result { EyeTestResult }
import ./views/roads { Roads }
import ./views/roads_chart { RoadsChart }
import ./views/stage { Stage }

// No handler forgets the player's stars, guesses or eye tests without asking first.
claim before journal.forget() { dialog.confirm returned true }
claim before eye_test.forget() { dialog.confirm returned true }

// Nothing that's done in the eye test reaches the roads' stars or guesses.
claim before journal.record(_, _) { game.activity is :road(_) }

type Shortcut = go | skip | slow

// At other times, Space presses the main button, which has the focus.
live card_commands: List<Command<Shortcut>> = match game.card {
  :lookout => [Command { id: Shortcut.go, label: "Go", keys: "space" }]
  :question(_) | :look_question(_, _) => [
    Command { id: Shortcut.skip, label: "No idea", keys: "escape" },
  ]
  else => []
}

live commands = @card_commands + [Command { id: Shortcut.slow, label: "Slow", keys: "s" }]

fn run(shortcut: Shortcut) {
  match shortcut {
    :go => game.call()
    :skip => game.skip_guess()
    :slow => slow.toggle()
  }
}

action start_afresh() {
  skip if running

  if await dialog.confirm(
    "Forget your stars, guesses and eye tests?",
    accept: "Forget them",
    is_destructive: true,
  ) {
    journal.forget()
    eye_test.forget()
    game.choose(:dawn)
  }
}

view Page() {
  var listener = shortcuts.Listener()

  <main
    class="light"
    on.mount={focus.keep()}
    on.keydown={
      if @listener.press(event, @commands) is some(shortcut) and not event.repeat { run(shortcut) }
    }
  >
    <header>
      <h1>"Ducklings " <em>"and the"</em> " Hedge"</h1>
      <Roads/>
      <button
        class="ghost slow"
        aria-pressed={slow.is_on}
        aria-keyshortcuts="S"
        data-takes-no-focus
        on.click={slow.toggle()}
      >
        <Icon name={if slow.is_on { icons.square_check_big } else { icons.square }}/>
        "Slow"
      </button>
      <button
        class="ghost icon"
        aria-label="Sound"
        aria-pressed={sound.is_on}
        data-takes-no-focus
        on.click={sound.toggle()}
      >
        <Icon name={if sound.is_on { icons.volume_2 } else { icons.volume_x }}/>
      </button>
    </header>
    if game.card is :eye_test_result(placings) {
      <EyeTestResult placings={placings} last_miss={eye_test.latest?.last_miss}/>
    } else {
      <Stage/>
    }
    if game.card is :report(play) {
      <Diagram play={play}/>
      <RoadsChart/>
    }
    if game.card is :report(_) | :eye_test_result(_) {
      <footer><button class="ghost" on.click={start_afresh()}>"Start afresh"</button></footer>
    }
    <dialog.ConfirmDialog/>
  </main>
}
