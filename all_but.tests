// Commands such as "burn all but one of the boxes", where the exception says what "all" is of.
import ./store { reply }

test "\"all but\" a number of a kind is only of that kind" {
  exception = each("one of the boxes", "one box")
  expect reply("burn all but {exception}")
    == "Which do you mean by \"{exception}\": 1) the red box, 2) the blue box or 3) the green box?"
  expect reply("burn all but {exception} / {each("1", "the red one")}") == "burn blue_box green_box"
  expect reply("burn all except two of the boxes / 1 and 2") == "burn green_box"
  expect reply("burn all but one of the boxes on the table / the red one") == "burn blue_box"
  expect reply("take the cups / burn all but one of them / the red one") == "burn blue_cup"
}

test "so it is beside a target, and with a late exception" {
  command = each(
    "put all but one of the cups in the green box",
    "put all in the green box but one of the cups",
    "put all / in the green box except one cup",
  )
  expect reply("{command} / the red one") == "put_in blue_cup -> green_box"
}

test "such an exception can't go on to other things" {
  command = each("burn all but one box and the lamp", "turn all off except two boxes, the lamp")
  expect reply(command) == "I don't understand that."
}

test "\"everything\", and \"all\" with any other exception, cover the whole scene" {
  command = each("everything but one of the boxes", "everything but one box", "all but one")
  expect reply("burn {command} / the red box")
    == "burn blue_box lamp green_box red_cup blue_cup key coin"
  expect reply("burn all but the lamp")
    == "burn red_box blue_box green_box red_cup blue_cup key coin"
  expect reply("burn all but {each("the two", "both")} cups")
    == "burn red_box blue_box lamp green_box key coin"
}
