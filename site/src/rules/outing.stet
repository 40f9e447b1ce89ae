// One tab's one look at a town of an expedition. It's never saved, so no other tab and no reload
// can take it up.
import ./expedition { Expedition }
import ./ledger { Ledger }

pub data Outing {
  // The expedition as it stood when the town was begun.
  dealt: Expedition,
  // How it stood once this tab had ended the town. It stays none if another tab got there first.
  ended: Expedition? = none,
}

pub fn Outing.points(self) -> Int { @ended?.legs.last()?.points() else 0 }

// The expedition as it stands now, whichever tab has played it since. It's none if another tab has
// abandoned it, or has finished it and started afresh.
pub fn Outing.current(self, ledger: Ledger) -> Expedition? {
  if @ended is some(last) and last.is_finished() { return last }
  if ledger.latest?.serial == @dealt.serial { ledger.latest } else { none }
}

// The expedition as it stands now, or if it has gone, as this tab last had it.
pub fn Outing.last_known(self, ledger: Ledger) -> Expedition {
  @current(ledger) else @ended else @dealt
}
