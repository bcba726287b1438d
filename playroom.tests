// A scene in which a word such as "red" fits both the things to move and where they might go.
import ./conversation { Verb, summary }
import ./storeroom { placed, scene_of, thing }
import ./visible { Parser, Thing }

const sentences: List<(Verb, Text)> = [
  (:put_in, "put <things> in <target>"),
  (:get, "pick <things> up"),
  (:burn, "burn <things>"),
  (:open, "open <thing> with <tool>"),
  (:move, "push <things> to <target> with <tool>"),
  (:give, "give <target> <things>"),
  (:look, "look at <target>"),
]

fn playroom_things() -> List<Thing> {
  [
    Thing { ..thing("table"), is_scenery: true },
    Thing { ..thing("shelf"), is_scenery: true },
    thing("red_box"),
    thing("blue_box"),
    placed("red_ball", :on, "table"),
    placed("green_ball", :on, "shelf"),
    thing("yellow_ball"),
    placed("lamp", :on, "table"),
  ]
}

// Says each of the utterances, which are separated by " / ", and returns the last reply.
pub fn reply(script: Str, more_things: [Thing] = []) -> Text {
  scene = scene_of(playroom_things() + more_things)
  var parser = Parser<Verb>.new(), last = ""
  for (verb, sentence) in sentences {
    parser.add(verb, sentence) catch e { panic("{e}") }
  }

  for text in script.split_text(" / ") { last = summary(parser.hear(text, scene)) }
  last
}
