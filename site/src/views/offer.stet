// The first screen's offer of an expedition.
import icons { Icon }
import ../expeditions
import ../game
import ../rules/round { Pace }
import ../settings

pub view Offer() {
  <div class="offer" role="group" aria-label="Expedition">
    <button on.click={game.start_expedition(settings.pace)}>
      <Icon name={icons.map}/>
      "Start an expedition"
    </button>
    <p class="hint">"Eight towns at this glance, for a score. Each one you clear leads deeper."</p>
    <Bests/>
  </div>
}

view Bests() {
  <dl class="bests">
    for pace in Pace.all {
      <div>
        <dt>"Best at {pace.glance / 1000} s"</dt>
        <dd>{expeditions.ledger.best(pace)}</dd>
      </div>
    }
  </dl>
}
