#!/bin/sh
# Runs the demo with 600 slow connects under a real limit of 1,024 open files, which a simulated
# test doesn't see. Its clients have to be turned away at their deadline, long before a connect ends.
set -e
mkdir -p tmp

# The program is the demo, with another database and another main.
sed '/^shared type PretendDatabase/,$d' demo/main.stet > tmp/many_jobs.stet
cat >> tmp/many_jobs.stet <<'END'
type SlowDatabase {}

SlowDatabase is Database {
  fn connect(self) -> Database.connect {
    _ = tasks.sleep(900ms)
    :connected(1)
  }

  fn query(self, _session: Int, _text: Str) -> Database.query { :done }

  fn disconnect(self, _session: Int) -> Database.disconnect { :done }
}

fn time_until_turned_away() -> Duration {
  start = Clock.monotonic()
  with_connection(50ms, _ => true) catch _ { return Clock.monotonic() - start }
  panic("a client was served after its deadline")
}

fn main() {
  settings = Settings { capacity: 600, max_age: 1h }
  with Database = SlowDatabase {}, Connections = new_desk(settings) {
    (waits, _) = tasks.all(() => {
      times = tasks.map_index(600, _ => time_until_turned_away())
      Connections.close()
      times.sorted()
    }, look_after_pool)

    Console.print("the clients waited from {waits[0]} to {waits[599]}")

    // The upper limit leaves room for a busy machine.
    if waits[0] < 50ms or waits[599] > 500ms { panic("a client wasn't answered at its deadline") }
  }
}
END

stet build tmp/many_jobs.stet --dev -o tmp/many_jobs
ulimit -n 1024
tmp/many_jobs
