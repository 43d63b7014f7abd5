// How a route reads the store. A page of the dictionary can be over 100 MB of JSON, and only work
// that's inside `database.read` may go on past a request's CPU limit. So the JSON is written there.
import error
import json { Json }
import server/http { Request, Response }
import ./state { database, State }

// Lets a read go on past the CPU limit even when the server is busy, behind other requests. The
// memory is for a full dictionary's layout, together with the largest page.
pub const limits = http.Options { slow: :cut, memory: 512 << 20 }

pub inline fn reply<T: Json>(
  request: Request,
  view: pure fn(State) -> T fails error.Error,
) -> Response {
  // Unless it's shared, the reply is copied out of the read, and that counts toward the limit too.
  database.read(request, state => http.json_of(200, view(state)).shared())
}
