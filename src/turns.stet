// Keeps a busy kitchen from taking the database's connections, which all kitchens share. Its
// requests wait for their turn here, before they take one.
import error
import server/http
import server/slots
import ./access { Bearer }

pub const max_body = 65_536

// A kitchen may have this many reads running, and as many writes.
const at_once = 2

// This leaves a request some of its 30 seconds to run in.
const longest_wait = 25s

pub data ByKitchen {}

pub ByKitchen is http.Order<Bearer> {
  fn answer(
    self,
    edit arrived: http.Arrived<Bearer>,
    steps: http.OrderSteps<Bearer>,
  ) -> http.Response {
    arrived.require_path()
    route = arrived.require_route()
    some(:housemate(sender)) = arrived.caller() else return arrived.run(steps, route)

    // Someone whose body arrives slowly doesn't keep a turn meanwhile.
    arrived.read_body(steps, max_body)
    kind = if arrived.request().method is "GET" | "HEAD" { "reads" } else { "writes" }
    slots.run_when_free(
      "{kind} of {sender.kitchen_id}",
      () => at_once,
      longest_wait,
      () => arrived.run(steps, route),
    ) else fail error.new(429, code: "busy")
  }
}
