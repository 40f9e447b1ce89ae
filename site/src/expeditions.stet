// The player's expedition and her best scores, which are kept in her browser.
import storage
import ./notebook
import ./rules/builder { DealtNumber }
import ./rules/expedition { Ending, Expedition }
import ./rules/ledger { Ledger }
import ./rules/round { Pace }

// The slot's own notice would cover the board, so SaveWarning reports a failure in its place.
live saved = storage.slot("expeditions", Ledger(), shows_notice: false)

pub live ledger = @saved.value
pub live begun_town = @ledger.latest?.begun
pub live is_between_towns = @ledger.underway() is not none and @begun_town is none
pub live is_unsaved = @saved.has_failed

pub fn start(pace: Pace, drawn: DealtNumber) -> Expedition? {
  journal = notebook.journal
  @saved.change(it => it.start(pace, drawn, journal))
}

pub fn go_on(seen: Expedition, drawn: DealtNumber) -> Expedition? {
  journal = notebook.journal
  @saved.change(it => it.go_on(seen, drawn, journal))
}

pub fn record(seen: Expedition, ending: Ending) -> Expedition? {
  @saved.change(it => it.end_town(seen, ending))
}

pub fn forfeit(seen: Expedition) -> Expedition? {
  @saved.change(it => it.end_town(seen, :forfeited))
}

pub fn abandon(serial: Int) { @saved.change(it => it.abandon(serial)) }
