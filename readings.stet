// Matches a command's words with patterns, and works out what each reading would do.
import ./decisions
import ./patterns { Part, Pattern, Role, Traits }
import ./phrases
import ./problems { Problem }
import ./pronouns
import ./resolve { Choices, Context, Doubt, Focus, Meant }
import ./rules
import ./scene { Scene }
import ./selections { Reader, Selection }
import ./suiting
import ./words { Term }

pub data Slot { role: Role, traits: Traits, selection: Selection, choices: Choices = Map() }

// What was said for one part of a pattern.
pub type Piece = word(Text) | slot(Slot)

fn Piece.is_for(self, field: Role) -> Bool { self is :slot(slot) and slot.role.field() == field }

fn Piece.has_exception(self) -> Bool {
  self is :slot(slot) and not slot.selection.exceptions.is_empty()
}

// One way to understand a command's words. `missing` is the end of its pattern, if the words ran
// out. A late exception is in the things' slot, though it was said after a later part.
pub data Reading {
  verb: Int,
  pieces: List<Piece> = [],
  missing: List<Part>,
  late_exception_count: Int = 0,
}

// For each field of an action, the positions of the phrases that some reading gives a shared place.
pub type Sharers = Map<Role, Set<Int>>

pub fn sharers(readings: [Reading]) -> Sharers {
  Map.of([Role.things, :target, :tool], field => {
    positions = readings.flat_map(reading => reading.slot(field)?.selection.sharers() else [])
    (field, Set.of(positions))
  })
}

pub fn Reading.full_text(self) -> Text { @join(slot => slot.selection.full_text()) }

pub fn Reading.paraphrase(self, all_sharers: Sharers = Map(), has_brackets: Bool = false) -> Text {
  @join(slot => {
    own = all_sharers.get(slot.role.field()) else Set()
    if has_brackets { slot.selection.bracketed(own) } else { slot.selection.paraphrase(own) }
  })
}

fn Reading.join(self, text_of: fn(Slot) -> Text) -> Text {
  texts = @pieces.map(piece => match piece {
    :word(word) => word
    :slot(slot) => text_of(slot)
  })

  texts.join(" ")
}

pub fn read_command(patterns: [Pattern], take reader: Reader) -> List<Reading> {
  claim if succeeds { rules.all_follow(result, patterns) }
  claim if succeeds {
    every reading in result { rules.are_unanswered(reading.pieces) }
  }

  starts = patterns.filter_map(pattern => {
    if pattern.may_begin(reader.said) {
      Reading { verb: pattern.verb, missing: pattern.parts }
    } else {
      none
    }
  })

  // Without this, any noun would be the start of a pattern such as "<things> off".
  extend(starts, edit reader).filter(reading => reading.pieces.any(piece => piece is :word(_)))
}

// Continues unfinished readings with an answer, which may be "to the shelf" or just "the shelf".
pub fn read_rest(unfinished: [Reading], take reader: Reader) -> List<Reading> {
  claim if succeeds { rules.all_continue(result, unfinished) }

  starts = unfinished + unfinished.filter_map(reading => reading.skip_to_slot())
  found = extend(starts, edit reader)
  prove rules.all_continue(starts, unfinished)
  found
}

fn Reading.skip_to_slot(self) -> Reading? {
  claim if result is some(skipped) { rules.continues(skipped, self) }

  implied = @next_words()
  if implied.is_empty() or implied.size == @missing.size { return none }
  @followed_by(implied.map(word => Piece.word(word)))
}

// The words that the pattern has before its next slot.
pub fn Reading.next_words(self) -> List<Text> {
  claim result.size <= @missing.size
  claim every at, word in result { rules.is_piece_for(:word(word), @missing[at]) }

  var found = List<Text>()
  for part in @missing {
    :word(choices) = part else break
    found.push(choices[0])
  }

  found
}

fn Reading.followed_by(self, pieces: [Piece]) -> Reading {
  claim if rules.are_pieces_for(pieces, @missing) and rules.are_unanswered(pieces) {
    rules.continues(result, self)
  }

  Reading { ..self, pieces: @pieces + pieces, missing: @missing[pieces.size..] }
}

// A reading whose things may take the exception that has its list at `start`.
data Opening { reading: Reading, start: Int }

fn extend(starts: [Reading], edit reader: Reader) -> List<Reading> {
  claim if succeeds { rules.all_continue(result, starts) }

  var openings = List<Opening>()
  for at in 1..reader.said.size {
    invariant every opening in openings { rules.all_continue([opening.reading], starts) }

    size = words.leading(reader.said[at..], phrases.exception_openings) else continue
    end = if reader.said[at - 1] == "," { at - 1 } else { at }
    for reading in extend_to(end, starts, openings, edit reader) {
      if reading.is_open_to_late_exception() {
        openings.push(Opening { reading, start: at + size })
      }
    }
  }

  extend_to(reader.said.size, starts, openings, edit reader)
}

// Continues a reading with an exception to its things, and then with any words that are left before
// `end`, as in "… except the red one with the tongs".
fn extend_from_exception(opening: Opening, end: Int, edit reader: Reader) -> List<Reading> {
  claim if succeeds { rules.all_continue(result, [opening.reading]) }

  reading = opening.reading
  things = reading.slot(:things) else panic("only things are open to a late exception")
  var found = List<Reading>()
  for cut in opening.start + 1..=end {
    invariant rules.all_continue(found, [reading])

    // Another exception follows, and the things don't take two in a row.
    if cut == end and end < reader.said.size { continue }
    rests = match_parts(reading.missing, cut, end, edit reader)
    if rests.is_empty() { continue }
    starts = reader.late_exceptions(things.selection, opening.start, cut)
      .map(selection => reading.with_late_exception(selection))
    prove rules.all_continue(starts, [reading])
    for rest in rests {
      invariant rules.all_continue(found, [reading])

      continued = starts.map(excepting => excepting.followed_by(rest))
      prove rules.all_continue(continued, starts)
      found.append(continued)
      reader.check_count(found.size)
    }
  }

  found
}

// Whether the things could take an exception that's said after this reading's words.
fn Reading.is_open_to_late_exception(self) -> Bool {
  things = @slot(:things) else return false
  last = @pieces.last() else return false
  :slot(slot) = last else return @missing.is_empty()

  // "In any box but the red one except the green one" has two in a row. That's only understood if
  // the things had no exception straight after them.
  has_early_exception = things.selection.exceptions.size > @late_exception_count
  slot.role is :target | :tool and not (last.has_exception() and has_early_exception)
}

fn Reading.with_late_exception(take self, things: Selection) -> Reading {
  claim if rules.slot_for(old self, :things) is some(slot)
      and rules.adds_exception(things, slot.selection) {
    rules.continues(result, old self)
  }

  if edit @pieces.first_where(piece => piece.is_for(:things)) is some(:slot(slot)) {
    slot.selection = things
  }

  @late_exception_count += 1
  self
}

// Whether a target or a tool has an exception, which may be meant for the things before it.
pub fn Reading.has_loose_exception(self) -> Bool {
  things_at = @pieces.find_where(piece => piece.is_for(:things)) else return false
  @pieces[things_at + 1..].any(piece => piece.has_exception())
}

pub fn Reading.has_place_list(self) -> Bool {
  @pieces.any(piece => piece is :slot(slot) and slot.selection.has_place_list())
}

pub fn Reading.has_joined_plural(self) -> Bool {
  @pieces.any(piece => {
    piece is :slot(slot) and slot.selection.phrases().any(phrase => phrase.has_joined_plural())
  })
}

// Continues each reading with the words before `end`, both with no late exception and by way of
// each opening for one.
fn extend_to(
  end: Int,
  starts: [Reading],
  openings: [Opening],
  edit reader: Reader,
) -> List<Reading> {
  proved require every opening in openings { rules.all_continue([opening.reading], starts) }
  claim if succeeds { rules.all_continue(result, starts) }

  var found = List<Reading>()
  if end == 0 { return found }
  for start in starts {
    for pieces in match_parts(start.missing, 0, end, edit reader) {
      found.push(start.followed_by(pieces))
    }

    reader.check_count(found.size)
  }

  for opening in openings {
    invariant rules.all_continue(found, starts)

    found.append(extend_from_exception(opening, end, edit reader))
    reader.check_count(found.size)
  }

  found
}

// Returns each way that the words from `start` to `end` fill these parts, or the first few of them.
// allow(may-not-terminate): each call has fewer words left, and `Limits.max_words` bounds those.
fn match_parts(parts: [Part], start: Int, end: Int, edit reader: Reader) -> List<List<Piece>> {
  claim if succeeds {
    every pieces in result {
      rules.are_pieces_for(pieces, parts) and rules.are_unanswered(pieces)
    }
  }

  word = reader.said[..end].get(start) else return [[]]
  part = parts.first() else return []
  :slot(role, traits) = part else {
    if not part.accepts(word) { return [] }
    return match_parts(parts[1..], start + 1, end, edit reader)
      .map(rest => [Piece.word(word)] + rest)
  }

  var found = List<List<Piece>>()
  for cut in start + 1..=end {
    rests = match_parts(parts[1..], cut, end, edit reader)
    if rests.is_empty() { continue }
    is_before_slot = cut < end and parts.get(1) is some(:slot(_, _))
    for selection in reader.selections(start, cut, :alone) {
      if is_before_slot and reader.leads_into(selection, cut) { continue }
      for rest in rests {
        found.push([Piece.slot(Slot { role, traits, selection })] + rest)
      }

      reader.check_count(found.size)
    }
  }

  found
}

// An action, with its verb as a position in the parser's list.
pub data Deed { verb: Int, things: Set<Text>, target: Text?, tool: Text?, skipped: Set<Text> }

pub fn Deed.ids(self) -> List<Text> { @things.keys() + [@target, @tool].filter_map(id => id) }

// What a pronoun means after this deed.
pub fn Deed.subjects(self) -> List<Text> {
  claim every id: Text {
    result.has(id) == if @things.is_empty() { (@target else @tool) == id } else { @things.has(id) }
  }

  if @things.is_empty() { @ids().first_items(1) } else { @things.keys() }
}

pub type Outcome = deed(Deed) | doubt(Role, Doubt)

// Whether there's nothing to choose between the two.
pub fn Outcome.is_like(self, other: Outcome) -> Bool {
  claim result == decisions.are_alike(self, other)

  match self {
    :deed(a) => other is :deed(b)
      and a.verb == b.verb
      and a.things == b.things
      and a.target == b.target
      and a.tool == b.tool
    :doubt(role, a) => other is :doubt(other_role, b)
      and role == other_role
      and a.at == b.at
      and a.said == b.said
      and a.wanted == b.wanted
      and a.options == b.options
  }
}

pub fn Reading.slot(self, role: Role) -> read Slot? {
  claim identical(result, rules.slot_for(self, role))

  for piece in @pieces {
    if piece is :slot(slot) and slot.role.field() == role { return slot }
  }

  none
}

// The words that lead up to the phrase at this position of a slot, such as "on top of" or "with".
// There are those of the slot, apart from the pattern's first word, and those of any place it's in.
pub fn Reading.words_before(self, role: Role, at: Int) -> List<Term> {
  var found = List<Text>()
  for position, piece in @pieces {
    match piece {
      :word(word) => if position > 0 { found.push(word) }
      :slot(slot) if piece.is_for(role) => {
        place = phrases.place_of(at, slot.selection.phrases()) else return [found]
        return [found, words.split(place.said)]
      }
      :slot(_) => found.clear()
    }
  }

  panic("a question is about a slot of its reading")
}

// Returns this reading with the phrase at this position of a slot settled.
pub fn Reading.choosing(take self, role: Role, at: Int, ids: Set<Text>) -> Reading {
  claim decisions.adds_choice(result, old self, role, at, ids)

  for edit piece in @pieces {
    if edit piece is :slot(slot) and slot.role.field() == role { slot.choices[at] = ids }
  }

  self
}

pub fn Reading.pronoun(self) -> Text? {
  claim (result is not none) == rules.has_pronoun(self)

  @pieces
    .filter_map(piece => if piece is :slot(slot) { slot.selection.pronoun() } else { none })
    .first()
}

pub fn Reading.outcome(self, scene: Scene, focus: Focus) -> Outcome fails Problem {
  claim if succeeds and result is :deed(deed) { rules.permits(self, deed, scene, focus) }
  claim if succeeds and result is :doubt(role, doubt) {
    rules.may_doubt(self, role, doubt, scene, focus)
  }

  claim if rules.has_lost_pronoun(self, scene, focus) { fails :gone(_) }

  pronouns.check(self, scene, focus)
  target = @fill(:target, Set(), scene, focus)
  tool = @fill(:tool, Set(), scene, focus)

  // "Put everything in the crate" doesn't mean the crate.
  spared = target.settled().union(tool.settled())
  things = @fill(:things, spared, scene, focus)
  if (target.refusal else tool.refusal else things.refusal) is some(problem) { fail problem }

  // In "all but one", "any" can only pass over the target and the tool once they're known.
  are_things_last =
    @slot(:things) is some(slot) and not slot.selection.excepted_numbers().is_empty()
  if things.doubt is some(doubt) and not are_things_last { return :doubt(:things, doubt) }
  if target.doubt is some(doubt) { return :doubt(:target, doubt) }
  if tool.doubt is some(doubt) { return :doubt(:tool, doubt) }
  if things.doubt is some(doubt) { return :doubt(:things, doubt) }
  :deed(Deed {
    verb: @verb,
    things: things.ids,
    target: target.only(),
    tool: tool.only(),
    skipped: things.skipped,
  })
}

// The target and the tool, where they fit and need no question.
pub fn Reading.spared(self, scene: Scene, focus: Focus) -> Set<Text> {
  var ids = Set<Text>()
  for role in [Role.target, :tool] {
    filling = @fill(role, Set(), scene, focus) catch _ { continue }
    ids.add_all(filling.settled())
  }

  ids
}

data Filling {
  ids: Set<Text> = Set(),
  skipped: Set<Text> = Set(),
  doubt: Doubt? = none,
  // A problem with the slot's traits, which is only reported if the words of every slot fit.
  refusal: Problem? = none,
}

fn Filling.settled(self) -> Set<Text> {
  if @doubt is none { @ids } else { Set() }
}

fn Filling.only(self) -> Text? { @ids.keys().first() }

fn Reading.fill(self, role: Role, spared: Set<Text>, scene: Scene, focus: Focus) -> Filling
    fails Problem {
  claim if succeeds and result.doubt is none and result.refusal is none {
    (every id: Text {
      is_meant = rules.fills(self, role, id, spared.has(id), scene, focus)
      result.ids.has(id) == (is_meant and rules.suits_field(self, role, id, scene))
        and result.skipped.has(id) == (is_meant and not rules.suits_field(self, role, id, scene))
    })
      and (every id in result.skipped { rules.may_skip(self, role, id, scene, focus) })
      and rules.is_field_settled(self, role, scene, focus)
      and rules.is_filled(self, role, result.ids.size)
  }

  claim if succeeds and result.doubt is some(doubt) and result.refusal is none {
    rules.may_doubt(self, role, doubt, scene, focus)
  }

  slot = @slot(role) else return Filling {}
  var doubts = List<Doubt>()
  context = Context { scene, focus, choices: slot.choices }
  Meant { ids, by_phrase } =
    take resolve.resolve(slot.selection, :sparing(spared), context, edit doubts)
  if slot.role != :things
      and ((doubts.is_empty() and ids.size > 1) or slot.selection.counts_several()) {
    fail :only_one(slot.selection.full_text())
  }

  if slot.traits.is_empty() { return Filling { ids, doubt: doubts.first() } }
  doubt = suiting.review(slot, by_phrase, doubts, context) catch refusal {
    return Filling { ids, doubt: doubts.first(), refusal }
  }

  prove if doubts.is_empty() {
    every id in ids { scene.entries.has(id) }
  }

  prove every at, phrase in slot.selection.included {
    every id in ids {
      if doubts.is_empty() and phrase.quantity != :all and rules.means(phrase, id, context) {
        by_phrase[at].has(id) and rules.suits(id, slot.traits, scene)
      }
    }
  }

  var kept = ids
  skipped = suiting.skip(edit kept, slot.traits, scene)
  prove if doubts.is_empty() and not by_phrase.is_empty() {
    any id in by_phrase[0] { kept.has(id) }
  }

  prove if doubts.is_empty() { slot.role == :things or skipped.is_empty() }
  prove if doubts.is_empty() {
    every id in skipped { rules.may_skip(self, role, id, scene, focus) }
  }

  Filling { ids: kept, skipped, doubt }
}
