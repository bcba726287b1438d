import ./playroom { tidy_room }
import ./stage { summary }
import ./store { store }
import ./things { placed, scene_of, thing }
import ./visible { Parser }
import ./workshop { workshop }

test "a short answer completes the command" {
  answer = each(
    "small",
    "the small one",
    "small red box",
    "on the table",
    "the one on the table, please",
    "1",
    "one",
    "the first one",
    "1st",
    "number 1",
    "any",
    "either one",
    "all but the big one and the blue one",
  )
  expect workshop.reply("move a box to the top shelf / {answer}")
    == "move small_red_box -> top_shelf"
}

test "an answer may repeat the preposition" {
  expect workshop.reply("put the key on the shelf / on the top one") == "put_on key -> top_shelf"
}

test "a repeated preposition isn't only taken to say where the option is" {
  things = [
    thing("lamp"),
    thing("big_box"),
    placed("small_box", :inside, "big_box"),
    placed("key", :inside, "big_box"),
    placed("key#2", :inside, "small_box"),
  ]
  command = each("take the key in the box", "put the lamp into the box", "move the lamp to the box")
  expect workshop.with_only(things).reply("{command} / in the big one")
    == `Which do you mean by "the box": 1) the big box or 2) the small box?`
  expect workshop.with_only(things).reply("{command} / under the big one")
    == "That doesn't answer the question."
  expect workshop.reply("take the boxes on the shelf / on the top one") == "get blue_box"
}

test "an answer may choose several" {
  answer = each("the red ones", "1 and 2", "small and big", "all except the blue one", "red / both")
  expect workshop.reply("take a box / {answer}") == "get small_red_box big_red_box"
  expect workshop.reply("take a shelf / all") == "get top_shelf bottom_shelf"
}

test "a number in the command has to be met" {
  expect workshop.reply("take two boxes / {each("red", "any two", "1, 2")}")
    == "get small_red_box big_red_box"
  expect workshop.reply("take two boxes / the blue one") == "Please choose 2."
  expect workshop.reply("take two boxes / blue / first and last") == "get small_red_box blue_box"
  expect workshop.reply("take two boxes / all").starts_with("Which 2")
}

test "an ambiguous answer narrows the question" {
  expect workshop.reply("take a box / the red one")
    == `Which do you mean by "a box": 1) the small red box or 2) the big red box?`
  expect workshop.reply("take a box / on a shelf / 2") == "get blue_box"
}

test "an answer may rule an option out" {
  expect workshop.reply("take a red box / not the big one") == "get small_red_box"
  expect workshop.reply("take a box / not the blue one / 2") == "get big_red_box"
  expect workshop.reply("take two boxes / not the big one") == "get small_red_box blue_box"
}

test "what an ambiguous answer rules out isn't offered again" {
  answer = each("not the red one", "not red", "all but the red one")
  expect workshop.reply("take a box / {answer}") == `Which do you mean by "a box": 1) the blue box?`
  expect workshop.reply("take a box / {answer} / {each("any", "all")}") == "get blue_box"
  expect workshop.reply("take a red box / {answer}") == "That doesn't answer the question."
}

test "\"yes\" chooses the only option, and is no answer if there are several" {
  yes = each("yes", "Yes, please!")
  expect workshop.reply("take a box / not the red one / {yes}") == "get blue_box"
  expect workshop.reply("take a box / {yes}") == "That doesn't answer the question."
  expect workshop.reply("take a box / {yes} / blue") == "get blue_box"
  expect workshop.reply("drop the lamp on the table / {yes}") == "That doesn't answer the question."
}

test "\"yes\" chooses all the options, if they're just as many as are wanted" {
  expect workshop.reply("take two boxes / yes") == "That doesn't answer the question."
  expect workshop.reply("take two boxes / the ones on the shelf / yes")
    == "get big_red_box blue_box"
}

test "an answer's exception holds though its place is in doubt" {
  expect workshop.reply("take a box / the ones on the shelf but not the blue one / all")
    == "get big_red_box"
}

test "questions come one at a time" {
  expect workshop.reply("move a box to the shelf / blue / bottom")
    == "move blue_box -> bottom_shelf"
  expect workshop.reply("take the boxes on the shelf / top") == "get blue_box"
  expect workshop.reply("take the boxes except the red one / big") == "get small_red_box blue_box"
  expect workshop.reply("take the boxes except the ones on the shelf / top")
    == "get small_red_box big_red_box"
}

test "an answer can't reach past the options" {
  answer = each("the red ball", "blue", "3", "0", "what?", "")
  expect workshop.reply("take a red box / {answer}") == "That doesn't answer the question."
  expect workshop.reply("take a red box / {answer} / big") == "get big_red_box"
  expect workshop.reply("take a box except the blue one / all") == "get small_red_box big_red_box"
}

test "\"any\" doesn't except a thing that would be left out anyway" {
  expect workshop.reply("take all but one / any") == "get big_red_box blue_box lamp key red_ball"
  expect workshop.reply("put the boxes except one in the small box / any")
    == "put_in blue_box -> small_red_box"
}

test "the target and the tool are asked about before an exception that's only a number" {
  which_box = `Which do you mean by "the box": 1) the red box or 2) the blue box?`
  command = "put all but one in the box"
  expect tidy_room.reply(command) == which_box
  expect tidy_room.reply("{command} / the red one").starts_with(`Which do you mean by "one"`)
  expect tidy_room.reply("{command} / the red one / any")
    == "put_in red_ball green_ball yellow_ball lamp -> red_box"
  expect tidy_room.reply("push all but two to the box with the ball") == which_box
  expect tidy_room.reply("push all but two to the box with the ball / red / red / any")
    == "move yellow_ball lamp -> red_box with red_ball"
}

test "an exception that's more than a number is asked about before the target" {
  (exception, place) = each(("a ball", ""), ("the red one", ""), ("one", "on the table"))
  expect tidy_room.reply("put all but {exception} {place} in the box")
    .starts_with("Which do you mean by \"{exception}\"")
}

test "a verb that takes one thing asks again after several" {
  expect workshop.reply("open a red box / both")
    == `That takes just one thing, and "a red box" is several.`
  expect workshop.reply("open a red box / both / big") == "open big_red_box"
}

test "a question ends with its answer, a new command or a cancel" {
  expect workshop.reply("take a box / take the lamp") == "get lamp"
  expect workshop.reply("take a box / never mind") == "canceled"
  ending = each("blue", "take the lamp", "take the sofa", "cancel")
  expect workshop.reply("take a box / {ending} / 1") == "I don't understand that."

  var parser = workshop.parser()
  asked = summary(parser.hear("take a box", workshop.scene()))
  expect parser.question()?.text == asked
  parser.cancel()
  expect parser.question() is none
}

test "\"option 2\" chooses the second option, and \"whichever\" the first" {
  expect store.reply("burn the box / option 2") == "burn blue_box"
  expect store.reply("burn the box / whichever") == "burn red_box"
}

test "\"neither\" and \"nothing\" cancel a question" {
  expect store.reply("burn the box / {each("neither", "nothing")}") == "canceled"
}

test "a reading is chosen by its number" {
  expect workshop.reply("drop the lamp on the table / first") == "drop lamp"
  expect workshop.reply("drop the red box on the table / 2 / big") == "drop big_red_box -> table"
  expect workshop.reply("drop the lamp on the table / 1 and 2")
    == "That doesn't answer the question."
}

test "twins are told apart by number" {
  expect workshop.with_only([thing("coin"), thing("coin#2")]).reply("take a coin / 2")
    == "get coin#2"
}

test "an adjective comes before a position" {
  stage = workshop.with_only([thing("second_drawer"), thing("first_drawer")])
  expect stage.reply("open a drawer / the first one") == "open first_drawer"
  expect stage.reply("open a drawer / 1") == "open second_drawer"
}

test "the scene may change before the answer" {
  var parser = workshop.parser()
  _ = parser.hear("move a box to the table", workshop.scene())
  var other = copy parser, third = copy parser
  expect summary(parser.hear("1", workshop.without("small_red_box").scene()))
    == `What you chose for "a box" doesn't fit any more.`
  expect summary(other.hear("1", workshop.without("table").scene()))
    == `Nothing here fits "the table".`
  expect summary(third.hear("1", workshop.with_more([thing("low_table")]).scene()))
    == `Which do you mean by "the table": 1) the table or 2) the low table?`
}

test "a choice that has gone isn't replaced by what's left" {
  var parser = workshop.parser()
  _ = parser.hear("take two boxes", workshop.scene())
  expect parser.hear("1 and 2", workshop.without("big_red_box").scene())
    == :problem(:changed("two boxes"))
}

test "a pronoun keeps its meaning while a question is open" {
  var parser = workshop.parser()
  _ = parser.hear("take the lamp", workshop.scene())
  _ = parser.hear("put it on a shelf", workshop.scene())
  parser.mention(["key"], workshop.scene())
  var other = copy parser
  expect summary(parser.hear("top", workshop.scene())) == "put_on lamp -> top_shelf"
  expect summary(other.hear("top", workshop.without("lamp").scene())) == "I no longer see the lamp."
}

test "a question about a pronoun reports it once its things have gone" {
  var parser = workshop.parser()
  _ = parser.hear("take the red boxes", workshop.scene())
  _ = parser.hear("open it", workshop.scene())
  scene = scene_of(workshop.things.filter(thing => not thing.id.ends_with("red_box")))
  expect summary(parser.hear(each("the small one", "any", "1"), scene))
    == "I no longer see the small red box or the big red box."
  expect parser.question() is none
}

test "a new command's pronoun doesn't depend on the question that it replaces" {
  var parser = workshop.parser()
  scene = workshop.without("lamp").scene()
  if each(false, true) { _ = parser.hear("take the lamp", workshop.scene()) }
  _ = parser.hear("take a box", scene)
  parser.mention(["key"], scene)
  expect summary(parser.hear("look at it", scene)) == "look -> key"
}

test "an answer's pronoun is reported if its thing has gone, and the question stays open" {
  var parser = workshop.parser()
  scene = workshop.without("table").scene()
  _ = parser.hear("look at the table", workshop.scene())
  _ = parser.hear("take a box", scene)
  expect summary(parser.hear("the one on it", scene)) == "I no longer see the table."
  expect summary(parser.hear("blue", scene)) == "get blue_box"
}

test "an unfinished command asks for the rest" {
  expect workshop.reply("move") == "Move what?"
  expect workshop.reply("pick") == "Pick up what?"
  expect workshop.reply("move the box on the table") == "Move the box on the table to what?"
  expect workshop.reply("put the key") == "Put the key on what or in what?"
  expect workshop.reply("turn the lamp") == "Turn the lamp on or off?"
  expect workshop.reply("give the red box") == "Give the red box to what?"
  expect workshop.reply("move the sofa") == `Nothing here fits "the sofa".`
}

test "one phrase doesn't fill two slots that are side by side" {
  expect workshop.reply("take the lamp / give one key") == "Give one key to what?"
  expect workshop.reply("take the lamp / give that lamp") == "Give that lamp to what?"
  expect workshop.reply("give one sofa") == `Nothing here fits "one sofa".`
  expect workshop.reply("take the lamp / give that {each("the", "one")} key") == "give key -> lamp"
}

test "whatever a phrase begins with, it's asked where it goes" {
  lead =
    each("the", "a", "one", "1", "either", "each", "all", "both", "two", "this", "that", "those")
  noun = each("one", "two", "box", "boxes", "red box", "small red one", "box on the table")
  before = each("take the small box", "take the red boxes")
  if not workshop.reply("{before} / move {lead} {noun}").starts_with("Move") { return }
  expect workshop.reply("{before} / give {lead} {noun}") == "Give {lead} {noun} to what?"
}

test "the rest of a command is a short answer too" {
  script = each(
    "move the key / the table",
    "move the key / to the table",
    "move / key / table",
    "move / key to table",
    "move the key to / table",
    "move the key / sofa / table",
  )
  expect workshop.reply(script) == "move key -> table"
  expect workshop.reply("turn the lamp / off") == "turn_off lamp"
  expect workshop.reply("give the key / the lamp") == "give key -> lamp"
  expect workshop.reply("put the key / in a box / big") == "put_in key -> big_red_box"
  expect workshop.reply("put the key / the table")
    == "Do you mean 1) put the key on the table or 2) put the key in the table?"
  expect workshop.reply("move a box / a shelf / blue / bottom") == "move blue_box -> bottom_shelf"
}

test "what doesn't finish a command is a new one, or a problem" {
  expect workshop.reply("move the key / take lamp") == "get lamp"
  expect workshop.reply("move the key / the sofa") == `Nothing here fits "the sofa".`
  expect workshop.reply("turn the lamp / the table") == "That doesn't answer the question."
}

test "a noun alone doesn't start a command" {
  var parser = Parser<Int>.new()
  parser.add(0, "<things> off")
  expect parser.hear("lamp", workshop.scene()) == :problem(:not_understood)
  expect parser.hear("lamp off", workshop.scene()) is :action(_)
}
