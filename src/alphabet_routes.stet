// Reading and replacing the project's alphabet.
import error
import json { Json }
import server/http { Anyone, Request, Response }
import server/verbs { Verbs }
import ./access { Editor }
import ./alphabet { Alphabet, max_letters }
import ./state { database }

pub fn add_routes(edit router: http.Router<Text>) {
  router.read("GET /alphabet", show)
  router.write("PUT /alphabet", set)
}

type LetterList = List<Text> where it.size <= max_letters
data Letters is Json { letters: LetterList }

fn show(_: Anyone) -> Letters { Letters { letters: database.state().alphabet.letters } }

// No order is stored, so nothing else has to change with the alphabet.
fn set(editor: Editor, request: Request, body: Letters) -> Response {
  new_alphabet = Alphabet(body.letters) catch bad {
    reason = error.bad_request("must have 1 to 32 bytes, and differ from the other letters")
    fail error.with_field(reason, "letters[{bad.at}]")
  }

  database.write(request, editor.caller, (state, _) => {
    state.alphabet = new_alphabet
    http.json_of(200, Letters { letters: new_alphabet.letters })
  })
}
