// The buttons for a player who has missed a plan: to start the town over, or to give it up.
import ../game
import ./chase
import ./outing { GiveUp }

pub view WaysOut() {
  <div class="ways-out">
    if game.may_start_over {
      <button class="ghost" on.click={start_over()}>"Start over"</button>
    }
    <GiveUp/>
  </div>
}

// In the chase the main button is already drawn, so its autofocus wouldn't take the focus back.
fn start_over() {
  game.start_over()
  Window.focus(chase.main_button)
}
