// Clients that share the pool's connections, and a pool that closes.
import system { FakeStdout }
import tasks
import ../connections { Connections, Database, new_desk }
import ../main { PretendDatabase }
import ./helpers { Holders, Watch, brisk, visit, warm, with_pool }

with Console = FakeStdout.new(), Database = PretendDatabase {}, Watch = Holders.new()

test "patient clients are all served, as connections age and are replaced"
    with Connections = new_desk(each(brisk, warm)) {
  with_pool(() => tasks.each_index(100, _ => visit(1m) catch e { panic("a client wasn't served") }))
  expect Watch.visits() == 100 and Database.sessions >= 10

  // Each looks for its answer when it asks, and when there is one.
  expect Connections.take_answer.calls.size <= 2 * 100
}

test "closing the pool turns away the clients that are waiting, without delay"
    with Connections = new_desk(brisk) {
  start = Clock.monotonic()

  // Two clients hold the connections from the start, for 30ms.
  with_pool(() => tasks.each_index(6, n => if n < 5 {
    visit(1m) catch _ { expect Clock.monotonic() - start < 30ms }
  } else {
    _ = tasks.sleep(10ms)
    Connections.close()
  }))

  expect Watch.visits() == 2
}

data Client { arrives_at: u8, timeout: u8, canceled_after: u8 }

test "however its wait ends, a client is woken at most once" (clients: List<Client>, closes_at: u8)
    with Connections = new_desk(brisk) {
  with_pool(
    () => _ = tasks.all(
      () => tasks.each_index(clients.size, n => {
        client = clients[n]
        _ = tasks.sleep(Int(client.arrives_at) * 1ms)
        _ = tasks.within(Int(client.canceled_after) * 1ms, () => {
          visit(Int(client.timeout) * 1ms) catch _ {}
        })
      }),
      () => {
        _ = tasks.sleep(Int(closes_at) * 1ms)
        Connections.close()
      },
    )
  )

  expect Connections.take_answer.calls.size <= 2 * clients.size
}
