import ./stage { Stage }
import ./things { placed, thing }
import ./visible { Thing }
import ./workshop { workshop }

const cellar = Stage {
  things: [
    Thing { ..thing("red_box"), traits: ["container"] },
    thing("blue_box"),
    Thing { ..thing("jar"), traits: ["container"] },
    Thing { ..thing("key"), traits: ["opener"] },
    Thing { ..thing("wand"), traits: ["magic"] },
    Thing { ..thing("door"), traits: ["lockable"] },
    thing("coin"),
    placed("marble", :inside, "red_box"),
  ],
  patterns: [
    ("take", "take <things>"),
    ("put", "put <things> in <target:container>"),
    ("close", "close <thing:container>"),
    ("wave", "wave <thing:magic>"),
    ("unlock", "unlock <thing:lockable> with <tool:opener|magic>"),
    ("move", "move <things> to <target> with <tool>"),
    ("look", "look"),
    ("empty", "empty <things:container>"),
    ("dig", "dig at <target> with <tool>"),
    ("spin", "turn <thing:container>"),
    ("twist", "turn <thing:opener> in <target>"),
  ],
}

const key_in_box = "put the key in the red box"
const both_suit = "move the coin to the red box with the jar"
const which_it = `Which do you mean by "it": `

test "\"it\" turns to the target if the thing doesn't suit" {
  expect cellar.reply("{key_in_box} / close it") == "close red_box"
  expect cellar.reply("{key_in_box} / close it / take it") == "take red_box"
  expect cellar.reply("{key_in_box} / put the coin in it") == "put coin -> red_box"
  verb = each("close", "empty")
  expect cellar.reply("put the key and the coin in the red box / {verb} it") == "{verb} red_box"
}

test "\"it\" doesn't turn while anything that it usually means suits" {
  expect cellar.reply("{key_in_box} / take it") == "take key"
  expect cellar.reply("put the jar in the red box / close it") == "close jar"
  two_things = "put the key and the jar in the red box"
  expect cellar.reply("{two_things} / close it") == which_it + "1) the jar?"
  expect cellar.reply("{two_things} / close it except the jar") == "not container: key"
}

test "if \"it\" has no target or tool that suits, the problem is the thing's" {
  expect cellar.reply("{key_in_box} / wave it") == "not magic: key"
  expect cellar.reply("{key_in_box} / {each("[set red_box]", "[remove red_box]")} / close it")
    == "not container: key"
}

test "\"it\" turns to whichever of the target and the tool suits" {
  expect cellar.reply("unlock the door with the wand / wave it") == "wave wand"
  expect cellar.reply("move the coin to the blue box with the jar / close it") == "close jar"
  expect cellar.reply("move the coin to the jar with the jar / close it") == "close jar"
  expect cellar.reply("dig at the door with the jar / close it") == "close jar"
  expect cellar.reply("{both_suit} / [remove red_box] / close it") == "close jar"
}

test "\"it\" asks which, if the target and the tool both suit" {
  expect cellar.reply("{both_suit} / close it") == which_it + "1) the red box or 2) the jar?"
  expect cellar.reply("{both_suit} / close it / {each("the jar", "2")}") == "close jar"
  expect cellar.reply("{both_suit} / close it / the coin") == "That doesn't answer the question."
  expect cellar.reply("{both_suit} / close it except the jar") == "close red_box"
}

test "each \"it\" goes by its own slot" {
  expect cellar.reply("{key_in_box} / put it in it") == "put key -> red_box"
  expect cellar.reply("{key_in_box} / empty it and the jar") == "empty red_box jar"
  expect cellar.reply("move the coin to the door with the wand / unlock it with it")
    == "unlock door with wand"
  expect cellar.reply("{key_in_box} / put everything in it")
    == "put blue_box jar key wand door coin marble -> red_box"
}

test "whether \"it\" turns goes by each reading's own slot" {
  expect cellar.reply("{key_in_box} / turn it") == "spin red_box"
  expect cellar.reply("{key_in_box} / turn it in the door") == "twist key -> door"
}

test "pronouns other than \"it\" don't turn" {
  pronoun = each("them", "that one", "that", "one of them", "one")
  expect cellar.reply("{key_in_box} / close {pronoun}") == "not container: key"
  expect cellar.reply("{key_in_box} / empty it and them") == "not container: key"
}

test "\"it\" doesn't turn in a place or an exception" {
  verb = each("take", "empty")
  expect cellar.reply("{key_in_box} / {verb} the marble in it")
    == `Nothing here fits "the marble in it".`
  expect cellar.reply("{key_in_box} / take everything except it")
    == "take red_box blue_box jar wand door coin marble"
  expect cellar.reply("{key_in_box} / empty everything except it")
    == "empty red_box jar skipping blue_box wand door coin marble"
}

test "\"it\" doesn't turn if it has a place of its own, or answers which" {
  start = "[set marble magic] / move the coin to the marble with the key"
  expect cellar.reply("{start} / wave it") == "wave marble"
  expect cellar.reply("{start} / wave it in the red box")
    == `Nothing here fits "it in the red box".`
  expect cellar.reply("{key_in_box} / close the box / it") == "That doesn't answer the question."
}

test "\"it\" turns in an unfinished command, and in its rest" {
  expect cellar.reply("{key_in_box} / close") == "Close what?"
  expect cellar.reply("{key_in_box} / close / {each("", "[mention coin] / ")}it") == "close red_box"
  expect cellar.reply("{key_in_box} / put the coin / {each("it", "in it")}")
    == "put coin -> red_box"
  expect cellar.reply("move the coin to the door with the jar / unlock it / the key")
    == "unlock door with key"
}

test "the target is remembered for as long as the things are" {
  between = each("look", "take the sofa", "take the box / never mind")
  expect cellar.reply("{key_in_box} / {between} / close it") == "close red_box"
  expect cellar.reply("{key_in_box} / take the coin / close it") == "not container: coin"
  expect cellar.reply("{key_in_box} / [mention key] / close it") == "not container: key"
  expect cellar.reply("{key_in_box} / [mention] / close it") == `I don't know what "it" refers to.`
  expect cellar.reply("unlock the door with the wand / {key_in_box} / wave it") == "not magic: key"
}

test "nothing takes the place of a thing that has gone" {
  expect cellar.reply("{key_in_box} / [remove key] / close it") == "I no longer see the key."
  expect cellar.reply("put the key and the coin in the red box / [remove coin] / close it")
    == "I no longer see the coin."
}

test "a target that has gone doesn't matter while \"it\" is the thing" {
  expect cellar.reply("{key_in_box} / [remove red_box] / take {each("it", "them")}") == "take key"
}

test "while a question is open, \"it\" means what it did" {
  asked = "put the box in it"
  expect cellar.reply("{key_in_box} / {asked}")
    == `Which do you mean by "the box": 1) the red box or 2) the blue box?`
  expect cellar.reply("{key_in_box} / {asked} / [mention coin] / the blue one")
    == "put blue_box -> red_box"
  expect cellar.reply("put the jar in the red box / {asked} / [set jar] / blue")
    == "not container: jar"
  expect cellar.reply("{key_in_box} / {asked} / [set red_box] / blue") == "not container: red_box"
  expect cellar.reply("{both_suit} / close it / [set jar] / the jar") == "not container: jar"
  expect cellar.reply(
    "move the door to the jar with the key / unlock it / [set door] / [set jar lockable] / the key"
  ) == "not lockable: door"
}

test "if what \"it\" turned to has gone by the answer, I'm told and the question is dropped" {
  start = "[set jar] / {both_suit} / put the box in it / [remove red_box] / [set jar container]"
  expect cellar.reply("{start} / {each("blue", "of course")}") == "I no longer see the red box."
  expect cellar.reply("{start} / blue / blue") == "I don't understand that."
  expect cellar.reply("{start} / take it") == "take coin"
  expect cellar.reply("{start} / [remove coin] / blue") == "I no longer see the red box."
  expect cellar.reply("{both_suit} / close it / [remove red_box] / the jar")
    == "I no longer see the red box."
}

test "if what \"it\" turned from suits by the answer, nothing is acted on" {
  expect cellar.reply("{key_in_box} / put the box in it / [set key container] / blue")
    == `What you chose for "it" doesn't fit any more.`
}

test "a pronoun needs all that it refers to" {
  focus = Focus { subjects: Map.of_pairs([("vase", "the vase"), ("lamp", "the lamp")]) }
  expect check_subjects("them", focus, workshop.scene()) fails :gone([
    Mention { id: "vase", text: "the vase" },
  ])
  expect check_subjects("it", Focus {}, workshop.scene()) fails :nothing_mentioned("it")
  expect check_subjects(none, focus, workshop.scene()) succeeds
}
