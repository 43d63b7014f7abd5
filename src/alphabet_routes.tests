import server/scenarios { anonymous, kill, start }
import ./helpers { expect_bad_field, sign_up_as, with_server }

with scenarios

test "an editor replaces the alphabet, unless the new one has a letter twice" {
  with_server(() => {
    editor = sign_up_as(:editor, "eva")
    expect anonymous().get("/alphabet").text_at("letters.2") == "chh"
    expect editor.put("/alphabet", `{"letters":["A","ts","t"]}`).status() == 200

    refused = editor.put("/alphabet", `{"letters":["q'","a","Q’"]}`)
    expect_bad_field(refused, "letters[2]")

    kill()
    start([])
    expect anonymous().get("/alphabet").json_at("letters") == `["a","ts","t"]`
  })
}
