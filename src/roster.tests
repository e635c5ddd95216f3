import system { FakeDisk }
import server/saved_state
import ./requests { Publication }
import ./topics { pattern, topic }

with Fs, Disk, FileInfo, FileControl = FakeDisk.new()

test "every client is cleared up, even if the work of clearing is stopped" {
  publication = Publication { topic: topic("a"), payload: Frozen.of([]) }
  with saved_state.Store = database.open_in("data"), Roster = new() {
    presences = List.filled_by(3, _ => arrive("acme"))
    clients = presences.map(presence => presence.client)
    database.change(rules.no_caller(), (state, _) => {
      state.accounts.open("acme")
      _ = state.accounts.set_allowance("acme", 3)
      for client in clients {
        state.outboxes.open(client, slots: 2_000)
        state.subscriptions.add(client, pattern("a"))
      }

      _ = broker.publish(edit state, "acme", publication)
    })

    _ = take presences
    simulate(only: [:task_panic], () => tasks.limit_waits(1m, () => clear_departures()))
    expect database.state().accounts.statement("acme") == ["allowance 3", "used 0", "held 0"]
  }
}
