// A singular place that's said once for several phrases, as in "the cups and plates on the shelf".
import ./things { placed, thing }
import ./workshop { workshop }

const shelves = workshop.with_only([
  thing("top_shelf"),
  thing("low_shelf"),
  placed("red_box", :on, "top_shelf"),
  placed("blue_box", :on, "low_shelf"),
  placed("key", :inside, "red_box"),
  placed("key#2", :inside, "blue_box"),
])

test "a shared place isn't one thing for one phrase and another for the next" {
  command = each(
    "take the red and blue boxes on the shelf",
    "take everything except the red and blue boxes on the shelf",
    "take the keys except the ones in the red and blue boxes on the shelf",
  )
  expect shelves.reply(command)
    == `Nothing here fits "the red boxes on the shelf and blue boxes on the shelf".`
}

test "a place that can't be shared belongs to the last phrase" {
  expect shelves.reply("take the red box and the blue box on the shelf") == "get red_box blue_box"
}

test "a phrase that doesn't share the place needn't be there" {
  more = [thing("lamp"), placed("red_box#2", :on, "low_shelf")]
  expect shelves.with_more(more)
      .reply("take the lamp and the red and blue boxes on the shelf / low")
    == "get lamp red_box#2 blue_box"
}

test "the answer about a shared place holds for each phrase" {
  command = "take the red and blue boxes on the shelf"
  more = [placed("red_box#2", :on, "low_shelf")]
  expect shelves.with_more(more).reply(command)
    == `Which do you mean by "the shelf": 1) the top shelf or 2) the low shelf?`
  expect shelves.with_more(more).reply("{command} / low") == "get red_box#2 blue_box"
  expect shelves.with_more(more).reply("{command} / both") == "get red_box red_box#2 blue_box"
  expect shelves.with_more(more).reply("{command} / top")
    == `Nothing here fits "blue boxes on the shelf".`
}

test "a singular place in a shared list asks, though each phrase is only in one" {
  more = [thing("table"), placed("red_box#2", :on, "table")]
  command = "take the red and blue boxes on the table and the shelf"
  expect shelves.with_more(more).reply(command)
    == `Which do you mean by "the shelf": 1) the top shelf or 2) the low shelf?`
  expect shelves.with_more(more).reply("{command} / low") == "get red_box#2 blue_box"
}

test "a source is one place for all the phrases that come from it" {
  more = [placed("cup", :on, "top_shelf"), placed("box", :on, "low_shelf")]
  expect shelves.with_more(more)
      .reply("take the cups and the boxes except the blue one from the shelf")
    == `Which do you mean by "the shelf": 1) the top shelf or 2) the low shelf?`
  expect shelves.with_more(more)
      .reply("take the cups and the blue boxes except the red one from the shelf")
    == `Nothing here fits "the cups from the shelf and the blue boxes from the shelf".`
}
