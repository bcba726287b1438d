// Sentence patterns, such as "move|put <things> to|on <target>".
import ./rules
import ./words

// `thing` and `things` are the same field of an action, and differ in whether it may be several.
pub type Role = thing | things | target | tool

pub fn Role.field(self) -> Role {
  if self == :thing { :things } else { self }
}

// A thing suits a slot if it has any one of these, or there are none.
pub type Traits = List<Text>

// Any one of a part's words will do.
pub type Part = word(List<Text>) | slot(Role, Traits)

// `verb` is a position in the parser's list of verbs.
pub data Pattern { verb: Int, parts: List<Part> }

pub type PatternFault =
  | bad_part(Text)  // It's neither a slot nor single words joined by "|".
  | blank_trait
  | repeated_slot
  | no_words
  // Another verb has a pattern that no command could tell from this one, or this verb has one that
  // differs only in its traits.
  | conflict

pub data PatternError { pattern: Text, fault: PatternFault }

PatternError is Shown {
  fn text(self) -> Text {
    fault = match @fault {
      :bad_part(part) => "has {part}, which isn't a word, <thing>, <things>, <target> or <tool>"
      :blank_trait => "has a blank trait"
      :repeated_slot => "fills the same slot twice"
      :no_words => "has no word of its own"
      :conflict => "fits the same commands as a pattern of another verb, or one with other traits"
    }

    "the pattern \"{@pattern}\" {fault}"
  }
}

// Reads a pattern that's to join the ones that are known.
pub fn parse(text: Str, verb: Int, known: [Pattern]) -> Pattern fails PatternError {
  claim if succeeds { result.verb == verb and rules.has_distinct_slots(result) }

  var parts = List<Part>()
  for piece in text.words() {
    parts.push(parse_part(piece) else fail PatternError { pattern: text, fault: :bad_part(piece) })
  }

  pattern = Pattern { verb, parts }
  if pattern.fault(known) is some(fault) { fail PatternError { pattern: text, fault } }
  pattern
}

fn parse_part(text: Str) -> Part? {
  if text.has('<') or text.has('>') {
    return parse_slot(try (try text.strip_prefix("<")).strip_suffix(">"))
  }

  var choices = List<Text>()
  for choice in text.split('|') {
    [word] = words.split(choice)[..] else return none
    choices.push(word)
  }

  :word(choices)
}

// Reads "things" or "tool:opener|magic".
fn parse_slot(text: Str) -> Part? {
  if text.has('<') or text.has('>') { return none }
  (name, list) = text.cut(':')
  traits: Traits = if list is some(named) { named.split('|').map(item => copy item) } else { [] }
  :slot(try Role.from_name(name), traits)
}

fn Pattern.fault(self, known: [Pattern]) -> PatternFault? {
  if @parts.any(part => part is :slot(_, traits) and traits.any(words.is_blank)) {
    return :blank_trait
  }

  roles: List<Role> = @parts.filter_map(part => match part {
    :word(_) => none
    :slot(role, _) => role.field()
  })

  if Set.of(roles).size < roles.size { return :repeated_slot }
  if roles.size == @parts.size { return :no_words }
  if known.any(other => @conflicts_with(other)) { :conflict } else { none }
}

fn Pattern.conflicts_with(self, other: Pattern) -> Bool {
  if not @overlaps(other) { return false }
  if other.verb != @verb { return true }
  (own, others) = (@slots(), other.slots())
  own != others and own.map(slot => slot.0) == others.map(slot => slot.0)
}

fn Pattern.slots(self) -> List<(Role, Set<Text>)> {
  @parts.filter_map(part => if part is :slot(role, traits) { (role, Set.of(traits)) } else { none })
}

fn Pattern.overlaps(self, other: Pattern) -> Bool {
  if @parts.size != other.parts.size { return false }
  for at, part in @parts {
    is_alike = match part {
      :word(choices) => choices.any(choice => other.parts[at].accepts(choice))
      :slot(_, _) => other.parts[at] is :slot(_, _)
    }

    if not is_alike { return false }
  }

  true
}

pub fn Part.accepts(self, word: Text) -> Bool { self is :word(choices) and choices.has(word) }

// Whether a command that begins with these words could be of this pattern.
pub fn Pattern.may_begin(self, said: [Text]) -> Bool {
  first = @parts.first() else return true
  first is :slot(_, _) or (said.first() is some(word) and first.accepts(word))
}
