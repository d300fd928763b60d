import ./ledger { Entry }

// How many galaxies there are of each sort. Every entry is counted under just one.
pub data Tally {
  new: Size,
  unconfirmed: Size,
  matched: Size,
  blended: Size,
  unmarked: Size,
  undecided: Size,
}

pub fn Tally.of(entries: [Entry]) -> Tally {
  claim result.new
      + result.unconfirmed
      + result.matched
      + result.blended
      + result.unmarked
      + result.undecided
    == entries.size

  Tally {
    new: entries.count(it => it.outcome == :new),
    unconfirmed: entries.count(it => it.outcome == :unconfirmed),
    matched: entries.count(it => it.outcome == :known and it.kind == :matched),
    blended: entries.count(it => it.outcome == :known and it.kind != :matched),
    unmarked: entries.count(it => it.outcome == :unmarked),
    undecided: entries.count(it => it.outcome == :undecided),
  }
}
