// Opens before-usage/ with the built server. It was saved by the last build that had no index of
// the sales that valuations use.
//
// On day 31, which has closed, Ann used sales 180, 179 and 1, and Bo used 180, 178 and 2.
import exec
import io
import ./built { mentor_name, sign_in, start }

const saved_files = embed "before-usage/"

fn main() {
  io.make_folders("data")
  for (name, bytes) in saved_files { io.save("data/{name}", bytes) }

  server = start()
  for name in ["ann", "bo", mentor_name] {
    member = sign_in("/login", name)
    for (id, times) in [(180, 2), (179, 1), (178, 1), (1, 1), (2, 1), (177, 0), (181, 0)] {
      reply = member.get("/sales/{id}").text()
      last_day = if times == 0 { "null" } else { "31" }
      if not reply.ends_with(",\"times_used\":{times},\"last_used_day\":{last_day}}") {
        panic("{name} is told the wrong usage: {reply}")
      }
    }
  }

  _ = exec.stop(server, :term, 10s)
}
