// A parser for tests, and a short form for its replies.
import ./visible { Limits, Parser, Reply, Scene }

pub type Verb = get | drop | move | put_on | put_in | give | open | look | turn_on | turn_off | burn

const sentences: List<(Verb, Text)> = [
  (:get, "take|get <things>"),
  (:get, "pick up <things>"),
  (:drop, "drop <things>"),
  (:drop, "drop <things> on <target>"),
  (:move, "move <things> to <target>"),
  (:move, "push <things> to <target> with <tool>"),
  (:move, "send <things> to <target> now"),
  (:put_on, "put <things> on <target>"),
  (:put_in, "put <things> in|into <target>"),
  (:give, "give <things> to <target>"),
  (:give, "give <target> <things>"),
  (:open, "open <thing>"),
  (:open, "open <thing> with <tool>"),
  (:look, "look"),
  (:look, "look at <target>"),
  (:turn_on, "turn <things> on"),
  (:turn_off, "turn <things> off"),
]

pub fn new_parser(limits: Limits = Limits {}) -> Parser<Verb> {
  var parser = Parser<Verb>.new(limits)
  for (verb, sentence) in sentences {
    parser.add(verb, sentence) catch e { panic("{e}") }
  }

  parser
}

pub fn summary(reply: Reply<Verb>) -> Text {
  match reply {
    :action(action) => {
      var parts = ["{action.verb}"] + action.things
      if action.target is some(id) { parts.push("-> {id}") }
      if action.tool is some(id) { parts.push("with {id}") }
      parts.join(" ")
    }
    :question(question) => question.text
    :problem(problem) => "{problem}"
    :canceled => "canceled"
  }
}

// Says each of the utterances, which are separated by " / ", and returns the last reply.
pub fn last_reply(script: Str, scene: Scene) -> Text {
  var parser = new_parser(), last = ""
  for text in script.split_text(" / ") { last = summary(parser.hear(text, scene)) }
  last
}
