// "Those" with a place, which isn't a pronoun in an exception or after a plural noun.
import ./store { reply }

test "\"those\" with a place, in an exception, means the ones that are there" {
  before = each("", "open the red box / ")
  link = each("", "that are ")
  expect reply("{before}burn the boxes except those {link}on the table") == "burn green_box"
}

test "so it does after a plural noun in a list" {
  before = each("", "take the red cup / ")
  expect reply("{before}burn the boxes on the table and those on the shelf")
    == "burn red_box blue_box green_box"
}

test "elsewhere it's still a pronoun" {
  before = "take the red box and the red cup"
  expect reply("{before} / burn those on the shelf") == "burn red_cup"
  expect reply("{before} / burn the lamp and those on the shelf") == "burn lamp red_cup"
  expect reply("{before} / burn everything in the red box and those on the shelf")
    == "burn key coin red_cup"
  expect reply("take the cups / burn everything except those")
    == "burn red_box blue_box lamp green_box key coin"
}

test "and so it is with a noun or an adjective of its own" {
  noun = each("boxes", "red ones", "things")
  expect reply("open the red box / burn the boxes except those {noun} on the table")
    == "burn blue_box green_box"
}
