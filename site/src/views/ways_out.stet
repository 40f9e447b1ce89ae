// The buttons for a player who has missed a plan: to start the town over, or to give it up.
import ../game
import ./outing { ForfeitButton }

// The chase gives this id to its main button, so that starting over can give that the focus.
pub const next_floor_id = "next-floor"

pub view WaysOut() {
  <div class="ways-out">
    if game.may_start_over {
      <button class="ghost" on.click={start_over()}>"Start over"</button>
    }
    if game.outing is none {
      <button class="ghost" on.click={game.leave()}>"Give up"</button>
    } else {
      <ForfeitButton/>
    }
  </div>
}

// In the chase the main button is already drawn, so its autofocus wouldn't take the focus back.
fn start_over() {
  game.start_over()
  Window.focus(next_floor_id)
}
