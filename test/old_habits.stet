// Opens before-wavering/ with the built server. It was saved by the last build in which opposite
// mistakes on different days hid each other. The replies here are that build's, but for one bias.
//
// Ann overvalued and undervalued schools by turns for ten days. Bo overvalued them for six, and
// then undervalued them for four.
import exec
import io
import ./built { mentor_name, sign_in, start }

const saved_files = embed "before-wavering/"

fn main() {
  io.make_folders("data")
  for (name, bytes) in saved_files { io.save("data/{name}", bytes) }

  server = start()
  mentor = sign_in("/login", mentor_name)
  trainees = mentor.get("/mentor/trainees").text()
  habits = `"reviewed":10,"recurring":[{"bias":"inconsistent_schools","times":10},`
    + `{"bias":"undervalues_condition","times":10},{"bias":"undervalues_quiet","times":10},`
    + `{"bias":"undervalues_space","times":9},{"bias":"eccentric_sales","times":3}]`
  if trainees.count(habits) != 2 { panic("a trainee's biases are wrong: {trainees}") }

  class = mentor.get("/mentor/biases").text()
  if not class.contains(`{"bias":"inconsistent_schools","trainees":2}`) {
    panic("the class's biases are wrong: {class}")
  }

  _ = exec.stop(server, :term, 10s)
}
