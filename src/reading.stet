// How a route reads the store. A page of the dictionary can be over 100 MB of JSON, and only work
// that's inside `database.read` may go on past a request's CPU limit. So the JSON is written there.
import error
import json { Json }
import runtime
import server/http { Request, Response }
import ./state { database, State }

// Lets a read go on past the CPU limit even when the server is busy, behind other requests. The
// memory is for a full dictionary's layout, together with the largest page.
pub const limits = http.Options { slow: :cut, memory: 512 << 20 }

pub inline fn reply<T: Json>(
  request: Request,
  view: pure fn(State) -> T fails error.Error,
) -> Response {
  // Unless it's shared, the reply is copied out of the read, and that counts toward the limit too.
  response = database.read(request, state => http.json_of(200, view(state)).shared())

  // A long read's memory is freed after it returns, and if that passes the CPU limit, the finished
  // reply is lost. Asking for the CPU time here nearly always prevents that. The runtime doesn't
  // promise so, and only slow/large_reads.py would notice if it changed. A higher `cpu` would be
  // surer, but a long read only gives way to other callers once it's past the limit.
  _ = runtime.read(:cpu_micros)
  response
}
