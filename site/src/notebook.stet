// The player's journal, which is kept in her browser.
import storage
import ./rules/journal { Dig, Journal }

live saved = storage.slot("journal", Journal {})

pub live journal = @saved.value

pub fn record(dig: Dig) { @saved.change(it => it.record(dig)) }

pub fn erase() { @saved.set(Journal {}) }
