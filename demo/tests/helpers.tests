// Settings and helpers that the demo's tests share.
import pool { Settings }
import tasks
import ../connections { Connections, Database, look_after_pool, with_connection }

pub const brisk = Settings { capacity: 2, max_age: 300ms, check_after: 20ms }
pub const warm = Settings { ..brisk, minimum: 1, idle_limit: 100ms, renewal_lead: 200ms }

// These are the settings that README.md suggests for a web server.
pub const web = Settings {
  capacity: 20,
  max_age: 30m,
  minimum: 4,
  idle_limit: 5m,
  renewal_lead: 2m,
}

// Watches the borrowers, so it sees what they really hold whatever the network loses.
pub shared port Watch = Holders { enter, leave, visits }

pub type Holders { sessions: Set<Int> = Set(), count: Int = 0 }

pub fn Holders.new() -> Holders { Holders {} }

fn Holders.enter(edit self, session: Int) {
  expect @sessions.add(session)
  expect @sessions.size <= 2
  @count += 1
}

fn Holders.leave(edit self, session: Int) { @sessions.swap_remove(session) }

fn Holders.visits(self) -> Int { @count }

// Borrows a connection for 30ms, in sight of `Watch`.
pub fn visit(timeout: Duration) {
  with_connection(timeout, (edit connection) => {
    Watch.enter(connection.session)
    _ = tasks.sleep(30ms)
    works = Database.query(connection.session, "work") is :done
    Watch.leave(connection.session)
    works
  })
}

// Runs `clients` beside the pool's task, and expects the pool to end up empty.
pub fn with_pool(clients: fn()) {
  _ = tasks.all(() => {
    clients()
    Connections.close()
  }, look_after_pool)

  expect Connections.is_done()
}
