// Six clients share two connections to a pretend database.
// connections.stet has the code to copy for a real program, and this file shows how to run it.
import pool { Settings }
import tasks
import ./connections {
  Connections, Database, follow_share, look_after_pool, new_desk, with_connection,
}

// Returns true if the client's query was made.
pub fn run_client(number: Int) -> Bool {
  with_connection(2s, (edit connection) => {
    _ = tasks.sleep(10ms)
    Database.query(connection.session, "client {number}") is :done
  }) catch _ {
    return false
  }

  true
}

// Runs the clients side by side, closes the pool, and returns how many of them were served.
fn serve(clients: Int) -> Int {
  (served, _) = tasks.all(() => {
    outcomes = tasks.map_index(clients, run_client)
    Connections.close()
    outcomes.count(was_served => was_served)
  }, look_after_pool)

  served
}

pub shared type PretendDatabase { pub sessions: Int = 0 }

pub PretendDatabase is Database {
  fn connect(edit self) -> Database.connect {
    @sessions += 1
    Console.print("connection {@sessions} opens")
    :connected(@sessions)
  }

  fn query(self, session: Int, text: Str) -> Database.query {
    Console.print("connection {session} serves {text}")
    :done
  }

  fn disconnect(self, session: Int) -> Database.disconnect {
    Console.print("connection {session} closes")
    :done
  }
}

fn main() {
  settings = Settings { capacity: 1, max_age: 30m, minimum: 1, idle_limit: 5m, renewal_lead: 2m }
  with Database = PretendDatabase {}, Connections = new_desk(settings) {
    _ = follow_share(2)
    Console.print("{serve(6)} clients were served")
  }
}
