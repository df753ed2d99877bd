import server/scenarios
import ./main { with_server }
import ./studio { cast, open_studio, sign_up }

with scenarios

test "a writer sets the cast, which a client or a stranger can't read" {
  with_server(() => {
    petra = open_studio("petra")
    path = "{petra.game}/cast"
    expect petra.writer.get(path).int_at("companions.size") == 0
    expect petra.translator.put(path, cast).status() == 403
    expect petra.writer.put(path, cast).status() == 204
    expect petra.translator.get(path).body == cast
    expect petra.client.get(path).status() == 403
    expect sign_up("stranger").get(path).status() == 404
  })
}

test "a cast that has someone twice is refused" {
  with_server(() => {
    petra = open_studio("petra")
    refused = petra.writer.put("{petra.game}/cast", cast.replace("guard", "omar"))
    expect refused.status() == 422 and refused.text_at("error") == "duplicate_character"
    expect refused.text_at("message") == "cast.omar: is in the cast twice"
  })
}
