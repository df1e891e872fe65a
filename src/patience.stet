// When the client gives up waiting for nodes to catch up.
//
// It puts up with so many ticks without progress, and progress is a new low in the backlog. But a
// node may have to drop what it had, and copy it again for a long time before it gets that low. So
// the ticks that lead up to an entry being copied again are forgiven. Those that lead up to entries
// being dropped never are, or a node could drop and copy forever.

pub const patience_ticks = 2000

// How far some nodes are behind.
pub data Lag {
  backlog: Size,   // What they have still to store and to apply.
  uncopied: Size,  // What they lack of the entries that there were when the wait began.
}

pub type Patience {
  pub readonly least_backlog: Size,
  pub readonly uncopied: Size,          // As of the last tick.
  pub readonly idle_ticks: Size = 0,    // Since `uncopied` last changed. These may yet be forgiven.
  pub readonly wasted_ticks: Size = 0,  // Those since the last progress that never will be.
}

pub fn Patience.new(lag: Lag) -> Patience {
  Patience { least_backlog: lag.backlog, uncopied: lag.uncopied }
}

pub fn Patience.has_run_out(self) -> Bool { @wasted_ticks + @idle_ticks >= patience_ticks }

// Takes note of how things stand after a tick.
pub fn Patience.note(edit self, lag: Lag) {
  if lag.backlog < @least_backlog {
    self = Patience(lag)
  } else if lag.uncopied < @uncopied {
    @idle_ticks = 0
  } else if lag.uncopied > @uncopied {
    @wasted_ticks += @idle_ticks + 1
    @idle_ticks = 0
  } else {
    @idle_ticks += 1
  }

  @uncopied = lag.uncopied
}
