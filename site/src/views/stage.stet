// The picture, and the card that goes with it.
import ../game
import ../slow
import ./eye_test_prompt { EyeTestWelcome, LookQuestion, LookUnderWay }
import ./picture { Picture }
import ./prompt { Lookout, RoadQuestion, UnderWay, Welcome }
import ./replay { Caption, Slider }
import ./report { Report }
import ./roll_call { RollCall }

pub view Stage() {
  <div
    class="stage"
    class.crossing={game.card is :under_way}
    class.over={game.card is :report(_)}
    class.slowed={game.is_slowed}
  >
    <div class="frame">
      <WaitingChange/>
      <Picture/>
      if game.card is :report(play) {
        <Caption play={play}/>
        if replay.slider_place == :under_picture { <Slider/> }
      }
      <RollCall/>
    </div>
    match game.card {
      :welcome => <Welcome key={game.level}/>
      :lookout => <Lookout/>
      :question(query) => <RoadQuestion query={query}/>
      :under_way => <UnderWay/>
      :report(play) => <Report play={play}/>
      :eye_test_welcome => <EyeTestWelcome/>
      :look(index) => <LookUnderWay index={index}/>
      :look_question(index, query) => <LookQuestion index={index} query={query}/>
      // The result is shown in place of the whole stage.
      :eye_test_result(_) => {}
    }
  </div>
}

view WaitingChange() {
  live pace = if slow.is_on { "Slow" } else { "Full pace" }

  <div class="sky-note" role="status">
    if game.is_change_waiting {
      <p class="waiting-change">"{@pace} is waiting for this round to end"</p>
    }
  </div>
}
