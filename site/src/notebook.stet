// The player's journal, which is kept in her browser.
import storage
import ./rules/journal { Dig, Journal }

// The slot's own notice would cover the board, so SaveWarning reports a failure in its place.
live saved = storage.slot("journal", Journal {}, shows_notice: false)

pub live journal = @saved.value
pub live is_unsaved = @saved.has_failed

pub fn record(dig: Dig, has_started_over: Bool) {
  @saved.change(it => it.record(dig, has_started_over))
}

pub fn erase() { @saved.set(Journal {}) }
