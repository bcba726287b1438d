// A reading is one way to understand a command's words. commands.stet finds them, and outcomes.stet
// works out what each would do.
import ./decisions
import ./patterns { Part, Role, Traits }
import ./phrases
import ./resolve { Choices }
import ./rules
import ./selections { Selection }
import ./words { Term }

pub data Slot { role: Role, traits: Traits, selection: Selection, choices: Choices = Map() }

// What was said for one part of a pattern.
pub type Piece = word(Text) | slot(Slot)

pub fn Piece.is_for(self, field: Role) -> Bool {
  self is :slot(slot) and slot.role.field() == field
}

pub fn Piece.has_exception(self) -> Bool {
  self is :slot(slot) and not slot.selection.exceptions.is_empty()
}

// `missing` is the end of its pattern, if the words ran out. A late exception is in the things'
// slot, though it was said after a later part.
pub data Reading {
  verb: Int,
  pieces: List<Piece> = [],
  missing: List<Part>,
  late_exception_count: Int = 0,
}

// For each field of an action, the positions of the phrases that some reading gives a shared place.
pub type Sharers = Map<Role, Set<Int>>

pub fn sharers(readings: [Reading]) -> Sharers {
  Map.of([Role.things, :target, :tool], field => {
    positions = readings.flat_map(reading => reading.slot(field)?.selection.sharers() else [])
    (field, Set.of(positions))
  })
}

pub fn Reading.full_text(self) -> Text { @join(slot => slot.selection.full_text()) }

pub fn Reading.paraphrase(self, all_sharers: Sharers = Map(), has_brackets: Bool = false) -> Text {
  @join(slot => {
    own = all_sharers.get(slot.role.field()) else Set()
    if has_brackets { slot.selection.bracketed(own) } else { slot.selection.paraphrase(own) }
  })
}

fn Reading.join(self, text_of: fn(Slot) -> Text) -> Text {
  texts = @pieces.map(piece => match piece {
    :word(word) => word
    :slot(slot) => text_of(slot)
  })

  texts.join(" ")
}

// The words that the pattern has before its next slot.
pub fn Reading.next_words(self) -> List<Text> {
  claim result.size <= @missing.size
  claim every at, word in result { rules.is_piece_for(:word(word), @missing[at]) }

  var found = List<Text>()
  for part in @missing {
    :word(choices) = part else break
    found.push(choices[0])
  }

  found
}

// Whether a target or a tool has an exception, which may be meant for the things before it.
pub fn Reading.has_loose_exception(self) -> Bool {
  things_at = @pieces.find_where(piece => piece.is_for(:things)) else return false
  @pieces[things_at + 1..].any(piece => piece.has_exception())
}

pub fn Reading.has_place_list(self) -> Bool {
  @pieces.any(piece => piece is :slot(slot) and slot.selection.has_place_list())
}

pub fn Reading.has_joined_plural(self) -> Bool {
  @pieces.any(piece => {
    piece is :slot(slot) and slot.selection.phrases().any(phrase => phrase.has_joined_plural())
  })
}

pub fn Reading.slot(self, role: Role) -> read Slot? {
  claim identical(result, rules.slot_for(self, role))

  for piece in @pieces {
    if piece is :slot(slot) and slot.role.field() == role { return slot }
  }

  none
}

// The words that lead up to the phrase at this position of a slot, such as "on top of" or "with".
// There are those of the slot, apart from the pattern's first word, and those of any place it's in.
pub fn Reading.words_before(self, role: Role, at: Int) -> List<Term> {
  var found = List<Text>()
  for position, piece in @pieces {
    match piece {
      :word(word) => if position > 0 { found.push(word) }
      :slot(slot) if piece.is_for(role) => {
        place = phrases.place_of(at, slot.selection.phrases()) else return [found]
        return [found, words.split(place.said)]
      }
      :slot(_) => found.clear()
    }
  }

  panic("a question is about a slot of its reading")
}

// Returns this reading with the phrase at this position of a slot settled.
pub fn Reading.choosing(take self, role: Role, at: Int, ids: Set<Text>) -> Reading {
  claim decisions.adds_choice(result, old self, role, at, ids)

  for edit piece in @pieces {
    if edit piece is :slot(slot) and slot.role.field() == role { slot.choices[at] = ids }
  }

  self
}

pub fn Reading.pronoun(self) -> Text? {
  claim (result is not none) == rules.has_pronoun(self)

  @pieces
    .filter_map(piece => if piece is :slot(slot) { slot.selection.pronoun() } else { none })
    .first()
}
