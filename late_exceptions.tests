// Exceptions that end a command, apart from the things that they may be taken from.
import ./playroom { playroom, tidy_room }

test "an exception that fits both the things and the target is a question" {
  command = "put the balls in the box except the red one"
  expect playroom.reply(command)
    == "Do you mean 1) put the balls in (the box except the red one) or "
      + "2) put (the balls except the red one) in the box?"
  expect playroom.reply("{command} / 1") == "put_in red_ball green_ball yellow_ball -> blue_box"
  expect playroom.reply("{command} / 2")
    == `Which do you mean by "the box": 1) the red box or 2) the blue box?`
  expect playroom.reply("{command} / 2 / blue") == "put_in green_ball yellow_ball -> blue_box"
  expect playroom.reply("put everything in the box except the red things / 2 / blue")
    == "put_in green_ball yellow_ball lamp -> blue_box"
}

test "an exception that only fits the things is taken from them" {
  expect playroom.reply("put everything in the blue box except the lamp")
    == "put_in red_box red_ball green_ball yellow_ball -> blue_box"
  command = "put the balls in the box except the green one"
  expect playroom.reply(command)
    == `Which do you mean by "the box": 1) the red box or 2) the blue box?`
  expect playroom.reply("{command} / red") == "put_in red_ball yellow_ball -> red_box"
}

test "an exception that only fits the target is taken from it" {
  expect playroom.reply("put the lamp in any box but the red one") == "put_in lamp -> blue_box"
}

test "an exception that fits neither the things nor the target is a problem" {
  expect playroom.reply("put the balls in the blue box except the lamp")
    == `None of those fits "the lamp".`
}

test "an exception may follow a pattern's last word" {
  expect playroom.reply("pick the balls up{each("", ",")} except the red one")
    == "get green_ball yellow_ball"
}

test "an exception may end the rest of a command" {
  expect playroom.reply("put the balls") == "Put the balls in what?"
  expect playroom.reply("put the balls / {each("in ", "")}the blue box except the red one")
    == "put_in green_ball yellow_ball -> blue_box"
}

test "an exception may follow a tool, and be taken from a slot for one thing" {
  expect playroom.reply("open the box with the lamp except the red one")
    == "open blue_box with lamp"
  command = "push the balls to the table with the box except the red one"
  expect playroom.reply("{command} / 1")
    == "move red_ball green_ball yellow_ball -> table with blue_box"
  expect playroom.reply("{command} / 2 / red")
    == "move green_ball yellow_ball -> table with red_box"
}

test "an exception may come between a target and a tool" {
  expect playroom.reply("push the balls to the box except the red one with the lamp")
    == "Do you mean 1) push the balls to (the box except the red one) with the lamp or "
      + "2) push (the balls except the red one) to the box with the lamp?"
  expect playroom.reply("push the balls to the blue box, except the red one, with the lamp")
    == "move green_ball yellow_ball -> blue_box with lamp"
  expect playroom.reply("push the balls / to the table except the red one with / the lamp")
    == "move green_ball yellow_ball -> table with lamp"
}

test "an exception may end a command that's still unfinished" {
  expect playroom.reply("push the balls to the box except the red one / the lamp / 2 / blue")
    == "move green_ball yellow_ball -> blue_box with lamp"
}

test "a late exception gets the reply that it would get straight after the things" {
  things = each("the balls", "two balls", "four balls", "a ball", "them", "everything", "the sofas")
  exception = each(
    "except the green one",
    "but not the green and yellow balls",
    "except it",
    "except a ball",
    "except the balls",
    "except the lamp from the table",
    "except the vase",
  )
  before = each("", "pick the green ball and the yellow ball up / ")
  expect playroom.reply("{before}put {things} in the blue box {exception}")
    == playroom.reply("{before}put {things} {exception} in the blue box")
  expect playroom.reply("{before}pick {things} up {exception}")
    == playroom.reply("{before}burn {things} {exception}").replace("burn", "get")
}

test "a count can't cover a whole list in a late exception" {
  command = each("put everything in the blue box", "pick everything up")
  expect playroom.reply("{command} except two of the balls and lamps") == "I don't understand that."
}

test "a late exception's problem is from the reading that it fits" {
  expect playroom.reply("put four balls in the blue box except the red one")
    == `I only see 2 for "four balls".`
  expect playroom.reply("put the lamp in the red box except the red one")
    == `That leaves nothing for "the red box".`
}

test "answers about the things and about an exception from a later utterance are kept apart" {
  // "A ball" and "a box" each begin at the fifth word of their utterance.
  script = "put the boxes and a ball / in the table except a box / red / green"
  expect playroom.reply(script) == "put_in blue_box green_ball -> table"
}

test "an exception stays with the last slot if there are no things before it" {
  expect playroom.reply("look at the box except the red one") == "look -> blue_box"
  expect playroom.reply("give the blue box the balls except the red one")
    == "give green_ball yellow_ball -> blue_box"
  expect playroom.reply("put the balls in the box / not the red one")
    == "put_in red_ball green_ball yellow_ball -> blue_box"
}

test "the target and the things may each have an exception at the end" {
  expect playroom.reply("put the balls in any box but the red one except the green one")
    == "put_in red_ball yellow_ball -> blue_box"
}

test "things that have an exception may take a late one too" {
  command = "put the balls except the green one in the box except the red one"
  expect tidy_room.reply(command)
    == "Do you mean 1) put (the balls except the green one) in (the box except the red one) or "
      + "2) put (the balls except the green one and except the red one) in the box?"
  expect tidy_room.reply("{command} / 1") == "put_in red_ball yellow_ball -> blue_box"
  expect tidy_room.reply("{command} / 2")
    == `Which do you mean by "the box": 1) the red box or 2) the blue box?`
  expect tidy_room.reply("{command} / 2 / red") == "put_in yellow_ball -> red_box"
  expect tidy_room.reply(
    "put the balls except the green one in the blue box but not the yellow one"
  ) == "put_in red_ball -> blue_box"
  expect tidy_room.reply("pick the balls except the green one up except the red one")
    == "get yellow_ball"
}

test "a second exception is taken from what the first leaves" {
  expect tidy_room.reply("put the balls except the red one in the box except the red one")
    == "put_in green_ball yellow_ball -> blue_box"
  expect tidy_room.reply("put everything except the red box in the blue box except the red one")
    == "put_in green_ball yellow_ball lamp -> blue_box"
  expect tidy_room.reply("pick the balls except the red one up except the red one")
    == `None of those fits "the red one".`
}

test "a count may be met before, between or after two exceptions" {
  things = each("the three balls", "the two balls", "the ball")
  expect tidy_room.reply("pick {things} except the green one up except the red one")
    == "get yellow_ball"
}

test "there may be a late exception after the target and another after the tool" {
  command = "push the balls to the box except the red one with the lamp except the green one"
  expect playroom.reply(command)
    == "Do you mean 1) push (the balls except the green one) to (the box except the red one) "
      + "with the lamp or 2) push (the balls except the red one and except the green one) "
      + "to the box with the lamp?"
  expect playroom.reply("{command} / 2 / blue") == "move yellow_ball -> blue_box with lamp"
}

test "answers about late exceptions from two utterances are kept apart" {
  expect playroom.reply(
    "push the balls to the table except a ball / the lamp except a ball / red / green"
  ) == "move yellow_ball -> table with lamp"
}

test "two exceptions in a row aren't understood" {
  command = each(
    "burn the balls except the red one except the green one",
    "pick the balls up except the red one, but not the green one",
    "put the balls except the red one except the green one in the blue box",
    "put the balls except the green one in the box except the red one except the yellow one",
  )
  expect tidy_room.reply(command) == "I don't understand that."
}
