// Keeps a busy kitchen from taking the database's connections or its disk, which all kitchens
// share. Its requests wait for their turn here, before they take a connection.
import error
import server/http
import server/rate
import server/slots
import ./access { Bearer }
import ./quotas

pub const max_body = 65_536

// A kitchen may have this many reads running, and as many writes.
const at_once = 2

// This leaves a request some of its 30 seconds to run in.
const longest_wait = 25s

pub data ByKitchen {}

pub ByKitchen is http.Order<Bearer> {
  fn answer(
    self,
    edit arrived: http.Arrived<Bearer>,
    steps: http.OrderSteps<Bearer>,
  ) -> http.Response {
    arrived.require_path()
    route = arrived.require_route()
    some(:housemate(sender)) = arrived.caller() else return arrived.run(steps, route)

    is_read = arrived.request().method is "GET" | "HEAD"
    if not is_read and arrived.request().header("idempotency-key") is not none {
      rate.enforce(quotas.keyed_writes, "{sender.kitchen_id}")
    }

    // Someone whose body arrives slowly doesn't keep a turn meanwhile.
    arrived.read_body(steps, max_body)
    kind = if is_read { "reads" } else { "writes" }
    slots.run_when_free(
      "{kind} of {sender.kitchen_id}",
      () => at_once,
      longest_wait,
      () => arrived.run(steps, route),
    ) else fail error.new(429, code: "busy")
  }
}
