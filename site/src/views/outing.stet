// What an expedition adds to the page while one of its towns is being played.
import ../game { Outing }
import ../rules/expedition { Expedition, town_count }

pub view Standing(outing: Outing) {
  <p class="standing">
    <span>"Town {outing.town_number()} of {town_count}"</span>
    <b>"Score {game.shown_score}"</b>
  </p>
}

pub view Award(outing: Outing) {
  live points = outing.points()

  <b class="award" class.won={@points > 0}>
    if @points > 0 { "+{@points} points" } else { "0 points" }
  </b>
}

// The main button between towns.
pub view Onward() {
  if game.standing is some(now) {
    <button class="primary" autofocus on.click={game.go_on(now)}>{onward_label(now)}</button>
  }
}

fn onward_label(now: Expedition) -> Text {
  if now.is_finished() { "See the summary" } else { "Next town: {now.depth()} floors" }
}
