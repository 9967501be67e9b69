// Loads and reviews hold a database connection for a long time, and so does a write to an override
// that waits for a review. They take turns, so that they leave some of the 16 for everyone else.
import error
import tasks
import server/http { Arrived, OrderSteps, Request, Response }
import ./access { Bearer }

// How many of each kind a server runs at once. Together they hold 7 connections at most.
pub table Work | at_once: Int {
  load         | 4  // Files can be saved side by side, but each takes a connection and much memory.
  review       | 1  // Of two that ran at once, only one could be saved.
  override     | 2  // These wait for one lock (see access.stet), so more wouldn't be faster.
}

// The turn lasts until the request ends. One from server/slots couldn't cover both halves of a
// `change_after`.
pub fn wait_for(work: Work, request: Request) {
  id = request.audit_id()
  if not turn_ended.wait_until(() => Turns.begin(id, work)) {
    fail error.unavailable("the loads or reviews before it took too long")
  }
}

// The usual order of a request, which also ends its turn, even after a panic.
pub data EndingTurns {}

pub EndingTurns is http.Order<Bearer> {
  fn answer(self, edit arrived: Arrived<Bearer>, steps: OrderSteps<Bearer>) -> Response {
    _ending = Ending { id: arrived.request().audit_id() }
    http.UsualOrder {}.answer(edit arrived, steps)
  }
}

unique type Ending { id: Text } cleanup Turns.end(id)

// Provide this around `cores.each`, so that the cores share it.
pub locked port Turns = Running { begin, end }

pub type Running { by_request: Map<Text, Work> }

const turn_ended: tasks.Notify = tasks.Notify.new()

pub fn Running.new() -> Running { Running { by_request: Map() } }

fn Running.begin(edit self, id: Str, work: Work) -> Bool {
  if @by_request.count((_, other) => other == work) >= work.at_once { return false }
  @by_request[id] = work
  true
}

fn Running.end(edit self, id: Str) {
  if @by_request.swap_remove(id) is not none { turn_ended.wake_all() }
}
