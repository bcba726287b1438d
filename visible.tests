import ./stage { summary }
import ./store { store }
import ./things { placed, scene_of, thing }
import ./workshop { workshop }

test "the spec's example moves the big red box to the top shelf" {
  var parser = workshop.parser()
  expect parser.hear(
    "move the two red boxes except the small one to the top shelf",
    workshop.scene(),
  ) == :action(Action { verb: "move", things: ["big_red_box"], target: "top_shelf" })
}

test "a plain command gets its action, and other words aren't understood" {
  expect workshop.reply("Please, pick up the LAMP!") == "get lamp"
  expect workshop.reply("look, please") == "look"
  expect workshop.reply("open the blue box with the key") == "open blue_box with key"
  expect workshop.reply("move the boxes, except the red ones, to the table")
    == "move blue_box -> table"
  expect workshop.reply("put everything on the table in the small box")
    == "put_in lamp -> small_red_box"
  expect workshop.reply("turn the lamp on the table off") == "turn_off lamp"
  expect workshop.reply(each("", "please", "dance", "don't take the lamp"))
    == "I don't understand that."
}

test "\"other than\" and \"excluding\" begin an exception" {
  expect store.reply("Take everything other than the boxes") == "get lamp red_cup blue_cup key coin"
  expect store.reply("Take the boxes excluding the red one") == "get blue_box green_box"
}

const bedroom = store.with_only([
  thing("bed"),
  placed("red_ball", :under, "bed"),
  placed("blue_ball", :behind, "bed"),
  placed("green_ball", :beside, "bed"),
  placed("white_ball", :above, "bed"),
  placed("black_ball", :in_front, "bed"),
  placed("pink_ball", :at, "bed"),
])

test "each preposition finds the thing that's in its own relation" {
  (preposition, color) = each(
    ("beneath", "red"),
    ("underneath", "red"),
    ("below", "red"),
    ("behind", "blue"),
    ("near", "green"),
    ("by", "green"),
    ("next to", "green"),
    ("over", "white"),
    ("in front of", "black"),
    ("at", "pink"),
  )
  expect bedroom.reply("Take the ball {preposition} the bed") == "get {color}_ball"
}

test "\"from\" covers what's under a thing or at it, but not what's around it" {
  expect bedroom.reply("Take the balls from the bed") == "get red_ball pink_ball"
}

test "the things decide between a description and a destination" {
  command = "put the apple on the towel in the box"
  on_towel = [placed("apple", :on, "towel"), thing("apple#2"), thing("towel"), thing("box")]
  in_box = [thing("apple"), placed("towel", :inside, "box"), thing("towel#2"), thing("box")]
  both = [placed("apple", :on, "towel"), placed("towel", :inside, "box"), thing("box")]
  expect workshop.with_only(on_towel).reply(command) == "put_in apple -> box"
  expect workshop.with_only(in_box).reply(command) == "put_on apple -> towel"
  expect workshop.with_only(both).reply(command)
    == "Do you mean 1) put the apple on the towel (in the box) or "
      + "2) put the apple (on the towel) in the box?"
}

test "readings that agree need no question" {
  near = [Location { relation: :on, id: "table" }, Location { relation: :inside, id: "hall" }]
  things = [
    Thing { ..thing("lamp"), locations: near },
    placed("table", :inside, "hall"),
    thing("hall"),
  ]
  expect workshop.with_only(things).reply("take the lamp on the table in the hall") == "get lamp"
}

test "the problem that's reported is from the likeliest reading" {
  expect workshop.reply("put the key in the blue box on the sofa")
    == `Nothing here fits "the sofa".`
  expect workshop.reply("drop four boxes on the lamp") == `I only see 3 for "four boxes".`
}

test "a question lists its options" {
  var parser = workshop.parser()
  expect parser.hear("take a red box", workshop.scene()) == :question(Question {
    text: `Which do you mean by "a red box": 1) the small red box or 2) the big red box?`,
    options: [
      Option { text: "the small red box", id: "small_red_box" },
      Option { text: "the big red box", id: "big_red_box" },
    ],
  })
}

test "options that look alike say where they are" {
  things = [
    placed("cup", :on, "Ann"),
    placed("cup#2", :inside, "gone"),
    placed("red_cup", :on, "Ann"),
    thing("Ann"),
  ]
  expect workshop.with_only(things).reply("take 2 cups")
    == `Which 2 do you mean by "2 cups": 1) the cup on Ann, 2) the cup or 3) the red cup?`
}

test "readings that look alike say what they'd act on" {
  stage = workshop.with_only([Thing { id: "a", names: ["One Ring"] }, thing("gold_ring")])
  expect stage.reply("take the one ring")
    == "Do you mean 1) take the one ring [One Ring] or 2) take the one ring [the gold ring]?"
}

test "a name may end in a word that stands for any thing" {
  stage = workshop.with_only([thing("Swamp Thing"), thing("swamp_boot"), thing("old_Player One")])
  expect stage.reply("take the Swamp Thing").starts_with("Do you mean")
  expect stage.reply("take all but the Swamp Thing").starts_with("Do you mean")
  expect stage.reply("take the old Player One") == "get old_Player One"
  expect workshop.with_only([thing("Everything"), thing("lamp")]).reply("take Everything")
    == "Do you mean 1) take everything [Everything, the lamp] or 2) take everything [Everything]?"
}

test "a pronoun means what was last acted on" {
  expect workshop.reply("take the lamp / put it on the top shelf") == "put_on lamp -> top_shelf"
  expect workshop.reply("move the key to the table / look / dance / take it") == "get key"
  expect workshop.reply("look at the table / take everything on it") == "get small_red_box lamp"
  expect workshop.reply("take the red boxes / drop them except the big one") == "drop small_red_box"
  expect workshop.reply("take the red boxes / open it").starts_with(`Which do you mean by "it"`)
  expect workshop.reply("take it") == `I don't know what "it" refers to.`
}

test "\"them both\" and \"them all\" mean just the last things" {
  expect store.reply("take the cups / burn them {each("both", "all")}") == "burn red_cup blue_cup"
}

test "\"each\" and \"every one\" mean all of the things in question, and no others" {
  expect workshop.reply("take the red boxes / drop {each("each", "each one", "every one")}")
    == "drop small_red_box big_red_box"
  expect workshop.reply("take everything except every one of the boxes") == "get lamp key red_ball"
  expect workshop.reply("take a red box / every one") == "get small_red_box big_red_box"
  expect workshop.reply("take every") == "I don't understand that."
}

test "words with no noun only reach past what was spoken of if one of them is \"all\"" {
  first = each("every", "each", "both", "any", "either", "the", "those", "that", "one", "two")
  rest = each("", "one", "ones", "two", "of them", "one of them", "of those", "one of those")
  var parser = workshop.parser()
  parser.mention(["lamp", "key"], workshop.scene())
  if parser.hear("take {first} {rest}", workshop.scene()) is :action(action) {
    expect action.things.all(id => id is "lamp" | "key")
  }
}

test "each way to say \"all of\" means the same" {
  lead = each("each of", "each one of", "every one of")
  command = each("take", "take everything except", "take the things on", "take a box /")
  noun = each("the boxes", "the shelves", "the three boxes", "them")
  expect workshop.reply("take the red boxes / {command} {lead} {noun}").replace(lead, "all of")
    == workshop.reply("take the red boxes / {command} all of {noun}")
}

test "a pronoun whose thing is gone is reported" {
  var parser = workshop.parser()
  _ = parser.hear("take the lamp and the key", workshop.scene())
  command = each(
    "drop them",
    "drop it",
    "take that key",
    "take all but them",
    "put a sofa on it",
    "take the box by it",
  )
  expect parser.hear(command, workshop.without("lamp").scene())
    == :problem(:gone([Mention { id: "lamp", text: "the lamp" }]))
}

test "the program can say what a pronoun means" {
  var parser = workshop.parser()
  parser.mention(["key"], workshop.scene())
  expect summary(parser.hear("take it", workshop.scene())) == "get key"
}

test "a pattern that's refused adds nothing" {
  var parser = Parser<Int>.new()
  parser.add(1, "say please")
  expect parser.add(2, "say please") fails PatternError { fault: :conflict, .. }
  parser.add(3, "wait")
  expect parser.hear("say please", workshop.scene()) == :action(Action { verb: 1 })
  expect parser.hear("wait", workshop.scene()) == :action(Action { verb: 3 })
}

test "the limits can be changed" {
  var parser = workshop.parser(Limits { max_words: 8, max_readings: 1 })
  expect summary(parser.hear("take key in box", workshop.scene())) == "get key"
  expect parser.hear("take key in box on shelf", workshop.scene())
    == :problem(:too_many_readings(1))
  expect parser.hear("take the key in the box on the shelf", workshop.scene())
    == :problem(:too_long(8))
}

test "a pattern with an unknown slot is refused, in words that say what's wrong" {
  var parser = Parser<Int>.new(), message = ""
  parser.add(1, "open <door>") catch e { message = "{e}" }
  expect message
    == `the pattern "open <door>" has <door>, which isn't a word, <thing>, <things>, <target> or <tool>`
}

test "a scene with a repeated id is refused, in words that say what's wrong" {
  var message = ""
  _ = Scene.new([thing("lamp"), thing("lamp")]) catch e { message = "{e}" }
  expect message == "two things have the id lamp"
}

test "a plural isn't another noun's" {
  stage = workshop.with_only([thing("safe"), thing("save"), thing("cafe"), thing("cave")])
  expect stage.reply("take the saves and the caves") == "get save cave"
}

test "a number may have commas" {
  scene = scene_of([thing("lamp")] + List.filled_by(1_200, at => thing("coin#{at}")))
  var parser = workshop.parser()
  _ = parser.hear("take the lamp", scene)
  expect parser.hear("take 1,200 coins", scene) is :action(action) and action.things.size == 1_200
  _ = parser.hear("take a coin", scene)
  var other = copy parser
  expect summary(parser.hear("1,005", scene)) == "get coin#1004"
  expect summary(other.hear("1,5, 100", scene)) == "get coin#0 coin#4 coin#99"
}

test "a crowded scene" {
  scene = scene_of(List.filled_by(5_000, at => thing("n{at}_box")))
  var parser = workshop.parser()
  expect parser.hear("take all boxes except the n7 one", scene) is :action(action)
    and action.things.size == 4_999
    and not action.things.has("n7_box")
  expect parser.hear("take a box", scene) is :question(question) and question.options.size == 5_000
  expect summary(parser.hear("4321", scene)) == "get n4320_box"
}
