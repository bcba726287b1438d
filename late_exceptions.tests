// Exceptions that end a command, apart from the things that they may be taken from.
import ./playroom { reply }

test "an exception that fits both the things and the target is a question" {
  command = "put the balls in the box except the red one"
  expect reply(command)
    == "Do you mean 1) put the balls in (the box except the red one) or "
      + "2) put (the balls except the red one) in the box?"
  expect reply("{command} / 1") == "put_in red_ball green_ball yellow_ball -> blue_box"
  expect reply("{command} / 2")
    == `Which do you mean by "the box": 1) the red box or 2) the blue box?`
  expect reply("{command} / 2 / blue") == "put_in green_ball yellow_ball -> blue_box"
  expect reply("put everything in the box except the red things / 2 / blue")
    == "put_in green_ball yellow_ball lamp -> blue_box"
}

test "an exception that only fits the things is taken from them" {
  expect reply("put everything in the blue box except the lamp")
    == "put_in red_box red_ball green_ball yellow_ball -> blue_box"
  command = "put the balls in the box except the green one"
  expect reply(command) == `Which do you mean by "the box": 1) the red box or 2) the blue box?`
  expect reply("{command} / red") == "put_in red_ball yellow_ball -> red_box"
}

test "an exception that only fits the target is taken from it" {
  expect reply("put the lamp in any box but the red one") == "put_in lamp -> blue_box"
}

test "an exception that fits neither is a problem" {
  expect reply("put the balls in the blue box except the lamp") == `None of those fits "the lamp".`
}

test "an exception may follow a pattern's last word" {
  expect reply("pick the balls up{each("", ",")} except the red one")
    == "get green_ball yellow_ball"
}

test "an exception may end the rest of a command" {
  expect reply("put the balls") == "Put the balls in what?"
  expect reply("put the balls / {each("in ", "")}the blue box except the red one")
    == "put_in green_ball yellow_ball -> blue_box"
}
