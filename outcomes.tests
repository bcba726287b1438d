import ./commands
import ./selections { Reader }
import ./words
import ./workshop { workshop }

fn each_outcome(text: Str) -> List<Text> {
  sentences = ["put <things> on <target>", "give <target> <thing>", "open <thing> with <tool>"]
  known = sentences.map(sentence => patterns.parse(sentence, 0, []))
  scene = workshop.scene()
  said = words.split(text)
  reader = Reader(said, scene, max_readings: 20)
  commands.read_command(known, reader)
    .filter(reading => reading.missing.is_empty())
    .map(reading => "{reading.paraphrase()}: {outcome_text(reading, scene)}")
}

fn outcome_text(reading: Reading, scene: Scene) -> Text {
  outcome = work_out(reading, scene, Focus {}) catch problem { return "{problem}" }
  match outcome {
    :deed(deed) => "{deed.things.keys().join(" ")}/{deed.target else ""}/{deed.tool else ""}"
    :doubt(role, _) => "which {role}?"
  }
}

test "a place may be a description or a destination" {
  expect each_outcome("put the box on the table on the top shelf") == [
    `put the box on the table (on the top shelf): Nothing here fits "the table on the top shelf".`,
    "put the box (on the table) on the top shelf: small_red_box/top_shelf/",
  ]
}

test "slots can be side by side, and in any order" {
  expect each_outcome("give the table the key") == ["give the table the key: key/table/"]
  expect each_outcome("open the blue box with the key")
    == ["open the blue box with the key: blue_box//key"]
}

test "a plural leaves out the target" {
  expect each_outcome("put the boxes on the blue box")
    == ["put the boxes on the blue box: small_red_box big_red_box/blue_box/"]
}

test "the target doesn't settle a singular phrase" {
  expect each_outcome("put the red box on the big box")
    == ["put the red box on the big box: which things?"]
}

test "a problem in any slot comes before a question" {
  expect each_outcome("put a box on a sofa") == [`put a box on a sofa: Nothing here fits "a sofa".`]
}

test "a slot for one thing refuses several" {
  target = each("the shelves", "two boxes", "the lamp and the table")
  expect each_outcome("put the key on {target}")
    == ["put the key on {target}: That takes just one thing, and \"{target}\" is several."]
}

test "words that fit no pattern have no reading" {
  expect each_outcome(each("", "eat the key", "put the key under the table")).is_empty()
}
