// Answers in several parts, such as "3, the green one".
import ./store { reply }

test "a number that's one part of an answer is an option's" {
  answer = each("3, the green one", "the green one, 3", "three, the green one", "the 3")
  expect reply("burn the box / {answer}") == "burn green_box"
  expect reply("open the box / {answer}") == "open green_box"
  expect reply("burn the box / 3 and the red one") == "burn green_box red_box"
  expect reply("burn the cup / 2, blue") == "burn blue_cup"
}

test "with other words, it's still a count" {
  answer = each("all 3", "all three", "the 3 boxes", "the three")
  expect reply("burn the box / {answer}") == "burn red_box blue_box green_box"
  expect reply("burn two boxes / two but not the red one") == "burn blue_box green_box"
}
