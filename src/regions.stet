// The regions, each of which has its own spellings and its own edition.
import error
import json { Json }
import server/http { Anyone, Request, Response }
import server/verbs { Verbs }
import ./access { Editor }
import ./fields { RegionCode, Word }
import ./reading
import ./state { database, Region }

pub fn add_routes(edit router: http.Router<Text>) {
  router.read("GET /regions", list)
  router.write("PUT /regions/:code", add_or_rename)
}

data RegionView is Json { code: Text, name: Text }
data RegionList is Json { regions: List<RegionView> }

fn list(_: Anyone, request: Request) -> Response {
  reading.reply(request, state => {
    rows = state.regions.all().to_list()
    RegionList { regions: rows.map(((code, region)) => RegionView { code, name: region.name }) }
  })
}

data RegionName is Json { name: Word }

fn add_or_rename(editor: Editor, request: Request, code: Str, body: RegionName) -> Response {
  _ = error.check_field("code", RegionCode.of(code), "must be 1 to 32 of a-z, 0-9 and -")
  database.write(request, editor.caller, (state, _) => {
    state.regions.put(code, Region { name: body.name })
    http.json_of(200, RegionView { code, name: body.name })
  })
}
