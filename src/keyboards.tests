// What a keyboard does to a word makes no difference to where it's filed, and it's shown as typed.
import server/scenarios { anonymous }
import ./helpers { add_entry, column, printed, set_up_editor, with_server }

with scenarios

fn starting_with(prefix: Str) -> List<Text> {
  column(anonymous().get("/entries?starts_with={prefix.percent_encode()}"), "entries", "headword")
}

test "an ejective is filed under its own letter, whichever apostrophe it has" {
  with_server(() => {
    editor = set_up_editor()
    for word in ["tuta", "t´anta", "thuta", "t'ika", "t`anta", "t‘anta", "tʻanta", "t'anta"] {
      _ = add_entry(editor, word, ["a"])
    }

    expect printed("quito") == [
      "tuta 1. a",
      "thuta 1. a",
      "t´anta(1) 1. a",
      "t`anta(2) 1. a",
      "t‘anta(3) 1. a",
      "tʻanta(4) 1. a",
      "t'anta(5) 1. a",
      "t'ika 1. a",
    ]

    expect starting_with("t´") == ["t´anta", "t`anta", "t‘anta", "tʻanta", "t'anta", "t'ika"]
  })
}

test "an alphabet can't have one ejective twice, from two keyboards" {
  with_server(() => {
    refused = set_up_editor().put("/alphabet", `{"letters":["a","k'","k´"]}`)
    expect refused.status() == 400 and refused.text_at("field") == "letters[2]"
  })
}
