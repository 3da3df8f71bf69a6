// Adding, reading and deleting exercises.
import json
import keys { KeyChecks }
import server/scenarios { anonymous }
import ../description { Area, Description }
import ../samples { boat, shore }
import ./school { add_account, add_exercise, expect_bad_field, server_keys, starts, with_server }

with scenarios
with Keys, KeyChecks = server_keys()

test "a teacher adds an exercise, everyone reads it, and only its teacher deletes it" {
  with_server(() => {
    (tess, tom) = (add_account("tess", "teacher"), add_account("tom", "teacher"))
    ann = add_account("ann", "student")
    expect ann.post("/exercises", json.encode(shore())).status() == 403

    path = "/exercises/{add_exercise(tess, shore())}"
    expect json.decode<Description>(ann.get(path).body) == shore()
    expect ann.get("/exercises").text_at("items.0.title") == "Shore"
    expect anonymous().get(path).status() == 401

    expect ann.delete(path).status() == 403 and tom.delete(path).status() == 404
    expect tess.delete(path).status() == 204 and ann.get(path).status() == 404
  })
}

test "a mistake in an exercise is refused, with where it is" {
  with_server(() => {
    tess = add_account("tess", "teacher")
    reply = tess.post("/exercises", json.encode(shore(blends: [["sky", "sea"]])))
    expect reply.status() == 400 and reply.text_at("code") == "unknown_step"
    expect reply.text_at("field") == "blends[0][1]"

    backward = json.encode(shore()).replace(`"drying_minutes":15`, `"drying_minutes":-1`)
    expect tess.post("/exercises", backward).text_at("field") == "steps[0].drying_minutes"

    // Postgres can't store this character.
    unstorable = json.encode(shore()).replace("violet", `\u0000`)
    expect tess.post("/exercises", unstorable).status() == 400
    expect tess.get("/exercises").int_at("items.size") == 0
  })
}

test "a name's length is counted in bytes, and a title's in characters" {
  with_server(() => {
    tess = add_account("tess", "teacher")
    body = json.encode(shore())
    (boat_step, title) = (`"name":"boat","area"`, shore().title)
    longest_name = body.replace(boat_step, boat_step.replace("boat", "é".repeat(32)))
    expect tess.post("/exercises", longest_name).status() == 201
    long_name = body.replace(boat_step, boat_step.replace("boat", "é".repeat(33)))
    expect_bad_field(tess.post("/exercises", long_name), "steps[3].name")

    expect tess.post("/exercises", body.replace(title, "é".repeat(200))).status() == 201
    expect_bad_field(tess.post("/exercises", body.replace(title, "é".repeat(201))), "title")
  })
}

test "a repeated blend, an area that touches itself and one with no step change no answer" {
  with_server(() => {
    tess = add_account("tess", "teacher")
    var described = shore(blends: [["sky", "hill"]])
    plain = "/exercises/{add_exercise(tess, described)}"
    expect starts(tess.get("{plain}/plan")) == "hill 0, sky 5, boat 10, lake 15"

    described.blends.push(["hill", "sky"])
    described.areas[boat].touches.push("boat")
    described.areas.push(Area { name: "moon", touches: ["sky", "boat"] })
    added = tess.post("/exercises", json.encode(described))
    expect added.status() == 201
    for view in ["forecast", "plan"] {
      reply = tess.get("/exercises/{added.int_at("id")}/{view}")
      expect reply.status() == 200 and reply.body == tess.get("{plain}/{view}").body
    }
  })
}
