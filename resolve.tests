import ./selections { Reader }
import ./words
import ./workshop { workshop }

// The red ball and the lamp were the last things spoken of.
fn meaning(text: Str) -> Text {
  scene = workshop.scene()
  said = words.split(text)
  var reader = Reader(said, scene, max_readings: 20), doubts = List<Doubt>()
  found = reader.selections(0, said.size, :alone)
  selection = found.first() else return "no reading"
  focus = Focus { subjects: Map.of_pairs([("red_ball", "the red ball"), ("lamp", "the lamp")]) }
  choices = Choices()
  meant = resolve(
    selection,
    :sparing(Set()),
    Context { scene, focus, choices },
    edit doubts,
  ) catch problem {
    return "{problem}"
  }

  doubt = doubts.first() else return meant.ids.keys().join(" ")
  "{doubt.wanted} of {doubt.options.keys().join(" ")}?"
}

test "a phrase means as many things as its quantity says" {
  expect meaning("the blue box") == "blue_box"
  expect meaning("the red boxes") == "small_red_box big_red_box"
  expect meaning("both red boxes") == "small_red_box big_red_box"
  expect meaning("every red thing") == "small_red_box big_red_box red_ball"
  expect meaning("the lamp, the key and the lamp") == "lamp key"
  expect meaning("two boxes") == "2 of small_red_box big_red_box blue_box?"
  expect meaning("three red boxes") == `I only see 2 for "three red boxes".`
  expect meaning("the blue ball") == `Nothing here fits "the blue ball".`
}

test "a singular phrase that fits several things is a doubt" {
  phrase = each("red box", "the red box", "a red box", "any red box", "one of the red boxes")
  expect meaning(phrase) == "1 of small_red_box big_red_box?"
}

test "scenery has to be named" {
  expect meaning("everything") == "small_red_box big_red_box blue_box lamp key red_ball"
  expect meaning("the shelves") == "top_shelf bottom_shelf"
}

test "a place keeps only the things that are in it" {
  expect meaning("the box on the table") == "small_red_box"
  expect meaning("everything from the table") == "small_red_box lamp"
  expect meaning("the key in the box on the top shelf") == "key"
  expect meaning("the boxes on the shelves") == "big_red_box blue_box"
  expect meaning("the blue box on the two shelves") == "blue_box"
  expect meaning("the red box on the shelf") == "big_red_box"
  expect meaning("the boxes on the shelf") == "1 of top_shelf bottom_shelf?"
  expect meaning("the key on the table") == `Nothing here fits "the key on the table".`
  expect meaning("the key in the vase") == `Nothing here fits "the vase".`
}

test "an exception is taken out of what the phrase means" {
  expect meaning("the two red boxes except the small one") == "big_red_box"
  expect meaning("the two boxes except the small one") == "big_red_box blue_box"
  expect meaning("the red box except the small one") == "big_red_box"
  expect meaning("the boxes except the red ones") == "blue_box"
  expect meaning("the boxes but the one on the table") == "big_red_box blue_box"
  expect meaning("everything except the boxes, the key and the table") == "lamp red_ball"
  expect meaning("the boxes except the red one") == "1 of small_red_box big_red_box?"
  expect meaning("all the red boxes but one") == "1 of small_red_box big_red_box?"
  expect meaning("a box except the blue one") == "1 of small_red_box big_red_box?"
  expect meaning("the boxes except the lamp") == `None of those fits "the lamp".`
  expect meaning("the lamp except the lamp") == `That leaves nothing for "the lamp".`
}

test "a pronoun means what was last spoken of" {
  expect meaning("them") == "lamp red_ball"
  expect meaning("it") == "1 of lamp red_ball?"
  expect meaning("that red thing") == "red_ball"
  expect meaning("the red things except them") == "small_red_box big_red_box"
}
