// The page: a board, and beside it the words and buttons for the stage that the round is in.
import icons { Icon }
import site
import widgets/dialog
import widgets/toasts
import ./expeditions
import ./game
import ./notebook
import ./rules/journal { Journal }
import ./rules/round { Round, Stage }
import ./settings
import ./views/board { Hatching }
import ./views/chase { Chase }
import ./views/cutaway { Cutaway }
import ./views/drilling { Drilling }
import ./views/example { Example }
import ./views/marking { Marking }
import ./views/notes { Notes }
import ./views/outing { Forfeited, Standing }
import ./views/scene { Scene }
import ./views/sharing { BrowserCopier, Copier }
import ./views/sound
import ./views/summary { Summary }
import ./views/welcome { Welcome }

// With this, the built site works in any folder.
const config = site.Config { base: "./" }

with Copier = BrowserCopier {}

// The notes are only erased, and an expedition is only abandoned, once the player agrees.
claim before notebook.erase() { dialog.confirm returned true }
claim before expeditions.abandon(_) { dialog.confirm returned true }

// A drill has just started, in a round that she has or hasn't started over.
spec fn drill_started(has_started_over: Bool) -> Bool {
  any Round.drill(drilled) returned some(_) { drilled.has_started_over == has_started_over }
}

// A dig is only recorded as its drill starts, and the journal is told whether she started over.
claim before notebook.record(_, _) { Round.drill returned some(_) }
claim before Journal.record(_, _, has_started_over) { drill_started(has_started_over) }

// A town is only scored as its drill starts, and never after starting over.
claim before expeditions.record(_, _) { drill_started(has_started_over: false) }

// Nothing else writes to the browser's storage, so there's no way around those.
claim never uses Storage.set except [
  expeditions.abandon,
  expeditions.forfeit,
  expeditions.go_on,
  expeditions.record,
  expeditions.start,
  notebook.erase,
  notebook.record,
  settings.set_depth,
  settings.set_pace,
  settings.set_sound,
]

view Page() {
  // The notes would distract from a round, and would give its ending away.
  live shows_notes = game.screen is not :town(_) or game.is_finished

  <div class="page dark">
    <header>
      <h1>"Dig Straight Down"</h1>
      if game.outing is some(outing) { <Standing outing={outing}/> }
      if @shows_notes {
        <a class="button ghost wide-only" href="#notes">
          <Icon name={icons.notebook_pen}/>"Field notes"
        </a>
      }
      <sound.Switch/>
    </header>
    <Hatching/>
    <main class.round={game.screen is :town(_)}>
      match game.screen {
        // One arm draws both, so that the cutaway's clouds and sails don't jump between them.
        :first | :town(_) => <Town/>
        :forfeit(outing) => <Forfeited outing={outing}/>
        :summary(finished) => <Summary finished={finished}/>
      }
    </main>
    if @shows_notes { <Notes/> }
    <dialog.ConfirmDialog/>
    <toasts.ToastList/>
  </div>
}

// The example and the welcome on the first screen, or else a round's board and its words. With
// `else`, one goes before the other comes, which decides how far the page is left scrolled.
view Town() {
  <Cutaway/>
  <div class="scene">
    if game.screen is :first {
      <Example/>
    } else if game.stage is some(stage) {
      <Scene stage={stage}/>
    }
  </div>
  if game.screen is :first {
    <Welcome/>
  } else if game.stage is some(stage) {
    <Panel stage={stage}/>
  }
}

view Panel(stage: Stage) {
  match stage {
    :falling(level) | :looking(level) => <Chase level={level} is_lit={stage is :looking(_)}/>
    :marking(mark) => <Marking mark={mark}/>
    :drilling(mark, _) | :finished(mark) => <Drilling mark={mark}/>
  }
}
