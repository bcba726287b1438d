// A store with boxes and cups on a table and a shelf, where one box has things in it.
import ./conversation { Verb, summary }
import ./things { placed, scene_of, thing }
import ./visible { Parser, Thing }

const sentences: List<(Verb, Text)> = [
  (:burn, "burn <things>"),
  (:get, "take <things>"),
  (:open, "open <thing>"),
  (:put_in, "put <things> in <target>"),
  (:turn_off, "turn <things> off"),
]

pub fn store() -> List<Thing> {
  [
    Thing { ..thing("table"), is_scenery: true },
    Thing { ..thing("shelf"), is_scenery: true },
    placed("red_box", :on, "table"),
    placed("blue_box", :on, "table"),
    placed("lamp", :on, "table"),
    placed("green_box", :on, "shelf"),
    placed("red_cup", :on, "shelf"),
    placed("blue_cup", :on, "shelf"),
    placed("key", :inside, "red_box"),
    placed("coin", :inside, "red_box"),
  ]
}

pub fn new_parser() -> Parser<Verb> {
  var parser = Parser<Verb>.new()
  for (verb, sentence) in sentences {
    parser.add(verb, sentence) catch e { panic("{e}") }
  }

  parser
}

// Says each of the utterances, which are separated by " / ", and returns the last reply.
pub fn reply(script: Str, things: [Thing] = store()) -> Text {
  scene = scene_of(things)
  var parser = new_parser(), last = ""
  for text in script.split_text(" / ") { last = summary(parser.hear(text, scene)) }
  last
}
