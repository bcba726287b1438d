test "a pattern has words and slots" {
  expect parse("Move|put <things> to <target>", 0, []).parts
    == [:word(["move", "put"]), :slot(:things, []), :word(["to"]), :slot(:target, [])]
}

test "a slot may name traits, which are kept as they're written" {
  expect parse("use <tool:Opener|magic!|a:b>", 0, []).parts[1]
    == :slot(:tool, ["Opener", "magic!", "a:b"])
}

fn fault_of(text: Str) -> PatternFault? {
  known = [parse("take|get <things>", 0, []) catch e { panic("{e}") }]
  _ = parse(text, 1, known) catch e { return e.fault }
  none
}

test fault_of {
  "look"                      => none
  "take <things> with <tool>" => none
  "open <door>"               => :bad_part("<door>")
  "open <thing"               => :bad_part("<thing")
  "open| <thing>"             => :bad_part("open|")
  "lift <thing:a><tool>"      => :bad_part("<thing:a><tool>")
  "lift <:light>"             => :bad_part("<:light>")
  "lift <things:>"            => :blank_trait
  "lift <things:light|>"      => :blank_trait
  "lift <things:\u{a0}>"      => :blank_trait
  "swap <thing> for <things>" => :repeated_slot
  "<thing>"                   => :no_words
  ""                          => :no_words
  "fetch|get <thing>"         => :conflict
}

test "a verb's own patterns may overlap" {
  expect parse("get <thing>", 0, [parse("take|get <things>", 0, [])]) succeeds
}

fn conflicts(text: Str, verb: Int) -> Bool {
  known = [parse("turn off <things:switchable|magic> with <tool>", 0, []) catch e { panic("{e}") }]
  _ = parse(text, verb, known) catch e { return e.fault == :conflict }
  false
}

test "patterns that differ only in their traits conflict, even for one verb" {
  verb = each(0, 1)
  expect conflicts("turn off <things{each(":lockable", ":magic", "")}> with <tool>", verb)
  expect conflicts("turn off <things:switchable|magic> with <tool:magic>", verb)
  expect conflicts("switch|turn off <things:lockable> with <tool>", verb)
}

test "a verb may repeat its traits, or give others to another wording" {
  expect not conflicts("turn off <things:magic|switchable> with <tool>", 0)
  expect not conflicts("switch off <things:lockable> with <tool>", 0)
  expect not conflicts("turn off <tool> with <things:switchable|magic>", 0)
}
