// Lists that follow a preposition, such as "on the table and the shelf".
import ./playroom { reply }

test "a list that may be places or things is a question" {
  command = "burn the balls on the table and the shelf"
  expect reply(command)
    == "Do you mean 1) burn the balls (on the table and on the shelf) or "
      + "2) burn the balls (on the table) and the shelf?"
  expect reply("{command} / 1") == "burn red_ball green_ball"
  expect reply("{command} / 2") == "burn red_ball shelf"
}

test "so is such a list in an exception" {
  command = "burn everything except the balls on the table and the shelf"
  expect reply(command)
    == "Do you mean 1) burn everything except the balls (on the table and on the shelf) or "
      + "2) burn everything except the balls (on the table) and the shelf?"
  expect reply("{command} / 1") == "burn red_box blue_box yellow_ball lamp"
  expect reply("{command} / 2") == "burn red_box blue_box green_ball yellow_ball lamp"
}

test "a list that only fits as places needs no question" {
  expect reply("burn the balls except the ones on the table and the shelf") == "burn yellow_ball"
}

test "a list isn't places if one of them holds no such thing" {
  expect reply("burn the balls on the table and the lamp") == "burn red_ball lamp"
}
