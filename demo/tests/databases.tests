// The pretend databases that only tests use.
import sim

// Counts its sessions in `Sessions`, and has no faults.
pub data CountingDatabase {}

pub CountingDatabase is Database {
  fn connect(self) -> Database.connect { :connected(Sessions.open()) }

  fn query(self, session: Int, _text: Str) -> Database.query {
    expect Sessions.is_open(session)
    :done
  }

  fn disconnect(self, session: Int) -> Database.disconnect {
    _ = tasks.sleep(5ms)
    Sessions.close(session)
    :done
  }
}

// Counts its sessions too. In a simulation any call may panic, but never in a way that hides an
// open session from its caller.
pub data ShakyDatabase {}

pub ShakyDatabase is Database {
  fn connect(self) -> Database.connect {
    may_panic("connect")
    session = Sessions.open()
    if sim.should_fail("slow connect", kinds: [:cut_short]) { _ = tasks.sleep(2s) }
    :connected(session)
  }

  fn query(self, session: Int, _text: Str) -> Database.query {
    expect Sessions.is_open(session)
    may_panic("query")
    :done
  }

  fn disconnect(self, session: Int) -> Database.disconnect {
    _ = tasks.sleep(5ms)
    Sessions.close(session)
    may_panic("disconnect")
    :done
  }
}

fn may_panic(place: Str) {
  if sim.should_fail(place, kinds: [:task_panic]) { panic("a bug") }
}

pub type Call = connect | ping | disconnect

// Panics in every call of one kind.
pub data BuggyDatabase { panics_in: Call }

pub BuggyDatabase is Database {
  fn connect(self) -> Database.connect {
    @reach(:connect)
    :connected(1)
  }

  fn query(self, _session: Int, text: Str) -> Database.query {
    if text == "ping" { @reach(:ping) }
    :done
  }

  fn disconnect(self, _session: Int) -> Database.disconnect {
    @reach(:disconnect)
    :done
  }
}

fn BuggyDatabase.reach(self, call: Call) {
  if call == @panics_in { panic("a bug in a driver") }
}
