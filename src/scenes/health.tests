// /healthz, while the database fails.
import keys { KeyChecks }
import tasks
import server/scenarios { PeerResponse, anonymous, becomes_true, set_peer, wait }
import ../samples { shore }
import ./school { admin, server_keys, student_painting, with_server }

with scenarios
with Keys, KeyChecks = server_keys()

fn health() -> Int { anonymous().get("/healthz").status() }

test "/healthz gives 503 while the database is stopped, and ok once it's back" {
  with_server(() => {
    expect health() == 200
    set_peer("sql", :down)
    wait(5s)
    expect health() == 503

    set_peer("sql", :ok)
    expect becomes_true(1m, () => admin().get("/exercises").status() == 200)
    expect becomes_true(5s, () => health() == 200) and anonymous().get("/healthz").body == "ok"
  })
}

test "however the database fails, each monitor soon gets 503, and ok once the class can work" {
  fault: PeerResponse = each(:down, :drop, :stall, :slow(1m))
  busy_students = each(0, 30)  // Thirty take up all of the database's connections.
  with_server(() => {
    (ann, painting) = student_painting(shore())
    _ = tasks.map_index(20, _ => ann.get(painting))
    set_peer("sql", fault)
    wait(1s)

    // The monitors ask in turn, while the students' requests are stuck. One has a token.
    tasks.each_index(6 + busy_students, at => {
      if at >= 6 {
        _ = ann.get(painting)
        return
      }

      wait(700ms * at)
      monitor = if at == 1 { ann } else { anonymous() }
      expect monitor.with_timeout(5s).get("/healthz").end is :status(503)
    })

    set_peer("sql", :ok)
    expect becomes_true(2m, () => ann.get(painting).status() == 200)
    expect becomes_true(5s, () => health() == 200)
  })
}
