// A house whose things have traits, and patterns that ask for them.
import ./things { placed, scene_of, thing }
import ./visible { Parser, Reply, Thing }

const sentences: List<(Text, Text)> = [
  ("off", "turn off <things:switchable>"),
  ("lock", "lock <things:lockable>"),
  ("take", "take <things>"),
  ("put", "put <things> in <target:container>"),
  ("unlock", "unlock <thing:lockable> with <tool:opener|magic>"),
  ("plug", "plug <things:switchable> into <target>"),
]

pub fn new_parser() -> Parser<Text> {
  var parser = Parser<Text>.new()
  for (verb, sentence) in sentences {
    parser.add(verb, sentence) catch e { panic("{e}") }
  }

  parser
}

// Its id is such as "light#hall".
pub fn fixture(name: Str, room: Str, traits: [Text]) -> Thing {
  Thing { ..placed("{name}#{room}", :inside, room), traits }
}

pub fn house() -> List<Thing> {
  ["kitchen", "hall", "bedroom", "garage"].map(id => Thing { ..thing(id), is_scenery: true }) + [
    fixture("light", "kitchen", ["switchable"]),
    fixture("fan", "kitchen", ["switchable"]),
    fixture("door", "kitchen", ["lockable"]),
    fixture("light", "hall", ["switchable"]),
    fixture("door", "hall", []),
    fixture("light", "bedroom", ["switchable"]),
    fixture("door", "garage", ["lockable"]),
    Thing { ..thing("red_box"), traits: ["container"] },
    thing("blue_box"),
    Thing { ..thing("key"), traits: ["opener"] },
  ]
}

// The house, with other traits for one of its things.
pub fn house_with(id: Str, traits: [Text]) -> List<Thing> {
  house().map(other => if other.id == id { Thing { ..other, traits } } else { other })
}

pub fn summary(reply: Reply<Text>) -> Text {
  match reply {
    :action(action) => {
      var parts = [action.verb] + action.things
      if action.target is some(id) { parts.push("-> {id}") }
      if action.tool is some(id) { parts.push("with {id}") }
      if not action.skipped.is_empty() { parts.push("skipping {action.skipped.join(" ")}") }
      parts.join(" ")
    }
    :question(question) => question.text
    :problem(:unsuitable(things, traits)) =>
      "not {traits.join("|")}: {things.map(mention => mention.id).join(" ")}"
    :problem(problem) => "{problem}"
    :canceled => "canceled"
  }
}

// Says each of the utterances, which are separated by " / ", and returns the last reply.
pub fn reply(script: Str, things: [Thing] = house()) -> Text {
  var parser = new_parser(), last = ""
  for text in script.split_text(" / ") { last = summary(parser.hear(text, scene_of(things))) }
  last
}
