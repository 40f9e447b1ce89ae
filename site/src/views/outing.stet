// What an expedition adds to the page while one of its towns is being played.
import ../expeditions
import ../game
import ../rules/expedition { Expedition, town_count }
import ../rules/outing { Outing }
import ./saving { SaveWarning }
import ./shafts { Shafts }

// The expedition that this tab's town belongs to, unless another tab has done away with it.
live current: Expedition? = game.outing?.current(expeditions.ledger)

// The town and the score, in the header.
pub view Standing(outing: Outing) {
  // A result is saved as the drill starts, but isn't shown until it stops.
  live is_held_back = outing.ended is not none and game.stage is some(:drilling(_, _))
  live shown = if @is_held_back { outing.dealt } else { outing.last_known(expeditions.ledger) }

  <p class="standing">
    <span>"Town {outing.dealt.town_number()} of {town_count}"</span>
    <b>"Score {@shown.score()}"</b>
  </p>
}

pub view Award(outing: Outing) {
  live points = outing.points()

  <b class="award" class.won={@points > 0}>
    if @points > 0 { "+{@points} points" } else { "0 points" }
  </b>
}

// The warning isn't a question, which would cover the plan while her glance ran out.
pub view ForfeitButton() {
  <div class="give-up">
    <p id="stakes" class="hint">"Giving up forfeits this town, for 0 points."</p>
    <button
      class="ghost"
      aria-describedby="stakes"
      disabled={not game.may_forfeit}
      on.click={game.forfeit()}
    >
      "Give up"
    </button>
  </div>
}

pub view Forfeited(outing: Outing) {
  <div class="story" role="status">
    <h2>"Town {outing.dealt.town_number()} forfeited"</h2>
    <p>"It scores no points, and won't go in your notes."</p>
  </div>
  <Shafts shown={outing.last_known(expeditions.ledger)}/>
  <div class="controls">
    <OnwardWarning/>
    <Onward/>
    <SaveWarning/>
    <TakeBreak/>
  </div>
}

pub view TakeBreak() {
  if @current is some(now) and not now.is_finished() {
    <button class="ghost" on.click={game.leave()}>"Take a break"</button>
  }
}

// This goes beside any button that goes on with the expedition.
pub view ForfeitWarning(now: Expedition) {
  if now.begun is not none {
    <p class="caution">
      "Town {now.town_number()} was begun but not drilled. Continuing forfeits it."
    </p>
  }
}

// This goes with `Onward`. A verdict has it among its words, so that it can't push the button away
// from the board.
pub view OnwardWarning() {
  if @current is some(now) {
    <ForfeitWarning now={now}/>
  } else {
    <p class="caution">"This expedition has ended in another tab."</p>
  }
}

// The main button between towns. It follows what other tabs do, so it always says where it leads.
pub view Onward() {
  if @current is some(now) {
    <button class="primary" autofocus on.click={game.go_on(now)}>{onward_label(now)}</button>
  } else {
    <button class="primary" autofocus on.click={game.leave()}>"Back to the first screen"</button>
  }
}

// Going on forfeits any town that another tab has begun. So this tries that on a copy, to name what
// would really come next.
fn onward_label(now: Expedition) -> Text {
  var next = copy now
  next.end_town(:forfeited)
  if next.is_finished() { "See the summary" } else { "Next town: {next.depth()} floors" }
}
