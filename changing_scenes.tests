// Commands that have several readings, when the scene changes before the answer.
import ./playroom { tidy_room }
import ./stage { summary }
import ./things { placed, scene_of, thing }
import ./visible { Location, Thing }
import ./workshop { workshop }

// Gives the command among some things and the answer among others, and returns both replies.
fn replies(command: Str, before: [Thing], answer: Str, after: [Thing]) -> List<Text> {
  var parser = workshop.parser()
  [summary(parser.hear(command, scene_of(before))), summary(parser.hear(answer, scene_of(after)))]
}

const towel_command = "put the apple on the towel in the box"

fn towel_things() -> List<Thing> {
  [placed("apple", :on, "towel"), placed("towel", :inside, "box"), thing("box")]
}

test "a reading that was chosen and no longer fits isn't replaced by the other" {
  moved = [placed("apple", :on, "towel"), thing("towel"), thing("box")]
  expect replies(towel_command, towel_things(), "1", moved)[1]
    == `Nothing here fits "the towel in the box".`
  expect replies(towel_command, towel_things(), "2", moved)[1] == "put_in apple -> box"
}

test "a reading that was chosen asks about a thing that has gained a twin" {
  more = towel_things() + [thing("red_box")]
  expect replies(towel_command, towel_things(), "2", more)[1]
    == `Which do you mean by "the box": 1) the box or 2) the red box?`
}

test "readings that agreed are asked about once they differ" {
  near = [Location { relation: :on, id: "table" }, Location { relation: :inside, id: "hall" }]
  before = [
    Thing { ..thing("lamp"), locations: near },
    placed("table", :inside, "hall"),
    thing("hall"),
    thing("red_box"),
    thing("blue_box"),
  ]
  after = before[..] + [placed("lamp#2", :on, "table")]
  command = "move the lamps on the table in the hall to the box"
  expect replies(command, before, "red", before)[1] == "move lamp -> red_box"
  expect replies(command, before, "red", after) == [
    `Which do you mean by "the box": 1) the red box or 2) the blue box?`,
    "Do you mean 1) move the lamps (on the table (in the hall)) to the box or "
      + "2) move the lamps (on the table) (in the hall) to the box?",
  ]
}

test "a reading that didn't fit the command's scene doesn't come back with the answer" {
  before = [placed("apple", :on, "towel"), thing("towel"), thing("red_box"), thing("blue_box")]
  var after = copy before
  after[1] = placed("towel", :inside, "red_box")
  expect replies(towel_command, before, "red", after)[1] == "put_in apple -> red_box"
}

test "an exception covers what has come to fit it" {
  before = [thing("red_ball"), thing("green_ball"), thing("red_box"), thing("blue_box")]
  after = before[..] + [thing("red_ball#2"), thing("blue_ball")]
  expect replies("move the balls except the red ones to the box", before, "blue", after)[1]
    == "move green_ball blue_ball -> blue_box"
  expect replies("move the balls except the red one to the box", before, "blue", after)[1]
    == `Which do you mean by "the red one": 1) the red ball or 2) the red ball?`
}

// Asks which box to burn, and then says this when these have gone. Also returns whether a question
// is left open.
fn after_losing(gone: [Text], said: Str) -> (Text, Bool) {
  var parser = tidy_room.parser()
  _ = parser.hear("burn the box", tidy_room.scene())
  reply = parser.hear(said, scene_of(tidy_room.things.filter(thing => not gone.has(thing.id))))
  (summary(reply), parser.question() is not none)
}

test "a question whose things have all gone says so, and is dropped" {
  expect after_losing(["red_box", "blue_box"], each("any", "1", "the red one", "what?", ""))
    == ("I no longer see the red box or the blue box.", false)
}

test "a cancel or a new command replaces a question whose things have all gone" {
  expect after_losing(["red_box", "blue_box"], "take the lamp") == ("get lamp", false)
  expect after_losing(["red_box", "blue_box"], "never mind") == ("canceled", false)
}

test "a question goes on while one of its things is left" {
  expect after_losing(["red_box"], "any") == ("burn blue_box", false)
  expect after_losing(["red_box"], "what?") == ("That doesn't answer the question.", true)
}
