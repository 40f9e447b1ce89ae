// The first screen's offer of an expedition, or of the rest of the one that's under way.
import icons { Icon }
import widgets/dialog
import ../expeditions
import ../game
import ../rules/expedition { Expedition, town_count }
import ../rules/round { Pace }
import ../settings
import ./outing { ForfeitWarning }

pub view Offer() {
  <div class="offer" role="group" aria-label="Expedition">
    if expeditions.ledger.underway() is some(now) { <Underway now={now}/> } else { <Fresh/> }
    <Bests/>
  </div>
}

view Fresh() {
  <button on.click={game.start_expedition(settings.pace)}>
    <Icon name={icons.map}/>
    "Start an expedition"
  </button>
  <p class="hint">"Eight towns at this glance, for a score. Each one you clear leads deeper."</p>
  if expeditions.ledger.latest is some(finished) {
    <button class="link" on.click={game.go_on(finished)}>"See your last expedition"</button>
  }
}

view Underway(now: Expedition) {
  <p class="progress">
    <b>"Town {now.town_number()} of {town_count}"</b>
    <b>"Score {now.score()}"</b>
    <small>"{now.depth()} floors at a glance of {now.pace.seconds()} s"</small>
  </p>
  <ForfeitWarning now={now}/>
  <button
    class.primary={expeditions.is_between_towns}
    autofocus={expeditions.is_between_towns}
    on.click={game.go_on(now)}
  >
    <Icon name={icons.map}/>
    "Continue the expedition"
  </button>
  <button class="link" on.click={abandon(now.serial)}>"Abandon the expedition"</button>
}

action abandon(serial: Int) {
  skip if running

  if await dialog.confirm(
    "Abandon this expedition?",
    detail: "Its score will be lost. Your digs stay in your notes.",
    accept: "Abandon",
    is_destructive: true,
  ) {
    expeditions.abandon(serial)
  }
}

view Bests() {
  <dl class="bests">
    for pace in Pace.all {
      <div>
        <dt>"Best at {pace.seconds()} s"</dt>
        <dd>{expeditions.ledger.best(pace)}</dd>
      </div>
    }
  </dl>
}
