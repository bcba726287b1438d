test "a pattern has words and slots" {
  expect parse("Move|put <things> to <target>", 0, []).parts
    == [:word(["move", "put"]), :slot(:things), :word(["to"]), :slot(:target)]
}

fn fault_of(text: Str) -> PatternFault? {
  known = [parse("take|get <things>", 0, []) catch e { panic("{e}") }]
  _ = parse(text, 1, known) catch e { return e.fault }
  none
}

test fault_of {
  "look"                      => none
  "take <things> with <tool>" => none
  "open <door>"               => :bad_part("<door>")
  "open <thing"               => :bad_part("<thing")
  "open| <thing>"             => :bad_part("open|")
  "swap <thing> for <things>" => :repeated_slot
  "<thing>"                   => :no_words
  ""                          => :no_words
  "fetch|get <thing>"         => :conflict
}

test "a verb's own patterns may overlap" {
  expect parse("get <thing>", 0, [parse("take|get <things>", 0, [])]) succeeds
}
