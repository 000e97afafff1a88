// A pretend database that the tests share with test/many_jobs.sh. That builds a real program, which
// can't import a .tests file.
import tasks
import ../connections { Database }

// The sessions that are open, as the database sees them.
pub shared port Sessions = Ledger { open, close, is_open, size, peak }

pub type Ledger { sessions: Set<Int> = Set(), last: Int = 0, most: Int = 0 }

pub fn Ledger.new() -> Ledger { Ledger {} }

fn Ledger.open(edit self) -> Int {
  @last += 1
  @sessions.add(@last)
  @most = max(@most, @sessions.size)
  @last
}

fn Ledger.close(edit self, session: Int) { @sessions.swap_remove(session) }

fn Ledger.is_open(self, session: Int) -> Bool { @sessions.has(session) }

fn Ledger.size(self) -> Int { @sessions.size }

fn Ledger.peak(self) -> Int { @most }

// Counts its sessions, and is slow to connect.
pub data SlowDatabase { connect_time: Duration = 500ms }

pub SlowDatabase is Database {
  fn connect(self) -> Database.connect {
    _ = tasks.sleep(@connect_time)
    :connected(Sessions.open())
  }

  fn query(self, _session: Int, _text: Str) -> Database.query { :done }

  fn disconnect(self, session: Int) -> Database.disconnect {
    Sessions.close(session)
    :done
  }
}
