// The words and buttons of the first screen.
import ../expeditions
import ../game
import ../rules/round { Pace }
import ../rules/town
import ../settings
import ./offer { Offer }
import ./saving { SaveWarning }
import ./sharing

pub view Welcome() {
  <div class="story">
    <h2>"The hen has bolted underground"</h2>
    <p>"She's gone down through a buried town, and she'll need an air shaft."</p>
    <ol class="steps">
      <li><b>"Follow her down."</b> " You get one glance at the plan of each floor."</li>
      <li><b>"Overlay them in your head."</b> " Just one patch is open on every floor."</li>
      <li><b>"Mark it, and drill."</b> " The plans stack up to show if you were right."</li>
    </ol>
  </div>
  <div class="controls">
    if sharing.received == :damaged {
      <p class="caution" role="alert">
        "That link is damaged, so this isn't the town you were sent. Ask for it again."
      </p>
    }
    if sharing.received is :good(sent) {
      <sharing.Invited sent={sent}/>
    } else {
      <button
        class.primary={not expeditions.is_between_towns}
        autofocus={not expeditions.is_between_towns}
        on.click={game.start_new(settings.depth)}
      >
        "Follow the hen"
      </button>
      <DepthChoice/>
      <PaceChoice/>
      <Offer/>
    }
    <SaveWarning/>
  </div>
}

view DepthChoice() {
  <div class="choice" role="group" aria-label="Floors">
    <span>"Floors"</span>
    for depth in town.fewest_floors..=town.most_floors {
      <button
        aria-label="{depth} floors"
        aria-pressed={settings.depth == depth}
        on.click={settings.set_depth(depth)}
      >
        {depth}
      </button>
    }
  </div>
}

view PaceChoice() {
  <div class="choice" role="group" aria-label="Time for each floor">
    <span>"Glance"</span>
    for pace in Pace.all {
      <button aria-pressed={settings.pace == pace} on.click={settings.set_pace(pace)}>
        "{pace.seconds()} s"
      </button>
    }
  </div>
}
