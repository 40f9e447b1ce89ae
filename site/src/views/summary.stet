// The end of an expedition.
import icons { Icon }
import ../game
import ../rules/expedition { Expedition }
import ./saving { SaveWarning }
import ./shafts { Shafts }

pub view Summary(finished: Expedition) {
  <div class="story" role="status">
    <h2>"The expedition is over"</h2>
    <p class="total">
      <span><b>{finished.score()}</b> " points"</span>
      if finished.is_new_best() {
        <strong class="award won"><Icon name={icons.trophy}/>"New best!"</strong>
      }
    </p>
    <p>
      "The score to beat was {finished.score_to_beat}, at a glance of {finished.pace.seconds()} s."
    </p>
  </div>
  <Shafts shown={finished}/>
  <div class="controls">
    <button class="primary" autofocus on.click={game.start_expedition(finished.pace)}>
      "Start another expedition"
    </button>
    <SaveWarning/>
    <button class="ghost" on.click={game.leave()}>"Back to the first screen"</button>
  </div>
}
