// Matches a command's words with patterns, and finds each way to read them.
import ./patterns { Part, Pattern }
import ./phrases
import ./readings { Piece, Reading, Slot }
import ./rules
import ./selections { Reader, Selection }
import ./words

pub fn read_command(patterns: [Pattern], take reader: Reader) -> List<Reading> {
  claim if succeeds { rules.all_follow(result, patterns) }
  claim if succeeds {
    every reading in result { rules.are_unanswered(reading.pieces) }
  }

  starts = patterns.filter_map(pattern => {
    if pattern.may_begin(reader.said) {
      Reading { verb: pattern.verb, missing: pattern.parts }
    } else {
      none
    }
  })

  // Without this, any noun would be the start of a pattern such as "<things> off".
  extend(starts, edit reader).filter(reading => reading.pieces.any(piece => piece is :word(_)))
}

// Continues unfinished readings with an answer, which may be "to the shelf" or just "the shelf".
pub fn read_rest(unfinished: [Reading], take reader: Reader) -> List<Reading> {
  claim if succeeds { rules.all_continue(result, unfinished) }

  starts = unfinished + unfinished.filter_map(reading => skip_to_slot(reading))
  found = extend(starts, edit reader)
  prove rules.all_continue(starts, unfinished)
  found
}

fn skip_to_slot(reading: Reading) -> Reading? {
  claim if result is some(skipped) { rules.continues(skipped, reading) }

  implied = reading.next_words()
  if implied.is_empty() or implied.size == reading.missing.size { return none }
  followed_by(reading, implied.map(word => Piece.word(word)))
}

fn followed_by(reading: Reading, pieces: [Piece]) -> Reading {
  claim if rules.are_pieces_for(pieces, reading.missing) and rules.are_unanswered(pieces) {
    rules.continues(result, reading)
  }

  Reading { ..reading, pieces: reading.pieces + pieces, missing: reading.missing[pieces.size..] }
}

// A reading whose things may take the exception that has its list at `start`.
data Opening { reading: Reading, start: Int }

fn extend(starts: [Reading], edit reader: Reader) -> List<Reading> {
  claim if succeeds { rules.all_continue(result, starts) }

  var openings = List<Opening>()
  for at in 1..reader.said.size {
    invariant every opening in openings { rules.all_continue([opening.reading], starts) }

    size = words.leading(reader.said[at..], phrases.exception_openings) else continue
    end = if reader.said[at - 1] == "," { at - 1 } else { at }
    for reading in extend_to(end, starts, openings, edit reader) {
      if is_open_to_late_exception(reading) { openings.push(Opening { reading, start: at + size }) }
    }
  }

  extend_to(reader.said.size, starts, openings, edit reader)
}

// Continues each reading with the words before `end`, both with no late exception and by way of
// each opening for one.
fn extend_to(
  end: Int,
  starts: [Reading],
  openings: [Opening],
  edit reader: Reader,
) -> List<Reading> {
  proved require every opening in openings { rules.all_continue([opening.reading], starts) }
  claim if succeeds { rules.all_continue(result, starts) }

  var found = List<Reading>()
  if end == 0 { return found }
  for start in starts {
    for pieces in match_parts(start.missing, 0, end, edit reader) {
      found.push(followed_by(start, pieces))
    }

    reader.check_count(found.size)
  }

  for opening in openings {
    invariant rules.all_continue(found, starts)

    found.append(extend_from_exception(opening, end, edit reader))
    reader.check_count(found.size)
  }

  found
}

// Continues a reading with an exception to its things, and then with any words that are left before
// `end`, as in "… except the red one with the tongs".
fn extend_from_exception(opening: Opening, end: Int, edit reader: Reader) -> List<Reading> {
  claim if succeeds { rules.all_continue(result, [opening.reading]) }

  reading = opening.reading
  things = reading.slot(:things) else panic("only things are open to a late exception")
  var found = List<Reading>()
  for cut in opening.start + 1..=end {
    invariant rules.all_continue(found, [reading])

    // Another exception follows, and the things don't take two in a row.
    if cut == end and end < reader.said.size { continue }
    rests = match_parts(reading.missing, cut, end, edit reader)
    if rests.is_empty() { continue }
    starts = reader.late_exceptions(things.selection, opening.start, cut)
      .map(selection => with_late_exception(reading, selection))
    prove rules.all_continue(starts, [reading])
    for rest in rests {
      continued = starts.map(excepting => followed_by(excepting, rest))
      prove rules.all_continue(continued, starts)
      prove rules.all_continue(continued, [reading])
      found.append(continued)
      reader.check_count(found.size)
    }
  }

  found
}

// Whether the things could take an exception that's said after this reading's words.
fn is_open_to_late_exception(reading: Reading) -> Bool {
  things = reading.slot(:things) else return false
  last = reading.pieces.last() else return false
  :slot(slot) = last else return reading.missing.is_empty()

  // "In any box but the red one except the green one" has two in a row. That's only understood if
  // the things had no exception straight after them.
  has_early_exception = things.selection.exceptions.size > reading.late_exception_count
  slot.role is :target | :tool and not (last.has_exception() and has_early_exception)
}

fn with_late_exception(take reading: Reading, things: Selection) -> Reading {
  claim if rules.slot_for(old reading, :things) is some(slot)
      and rules.adds_exception(things, slot.selection) {
    rules.continues(result, old reading)
  }

  if edit reading.pieces.first_where(piece => piece.is_for(:things)) is some(:slot(slot)) {
    slot.selection = things
  }

  reading.late_exception_count += 1
  reading
}

// Returns each way that the words from `start` to `end` fill these parts, or the first few of them.
// allow(may-not-terminate): each call has fewer words left, and `Limits.max_words` bounds those.
fn match_parts(parts: [Part], start: Int, end: Int, edit reader: Reader) -> List<List<Piece>> {
  claim if succeeds {
    every pieces in result {
      rules.are_pieces_for(pieces, parts) and rules.are_unanswered(pieces)
    }
  }

  word = reader.said[..end].get(start) else return [[]]
  part = parts.first() else return []
  :slot(role, traits) = part else {
    if not part.accepts(word) { return [] }
    return match_parts(parts[1..], start + 1, end, edit reader)
      .map(rest => [Piece.word(word)] + rest)
  }

  var found = List<List<Piece>>()
  for cut in start + 1..=end {
    rests = match_parts(parts[1..], cut, end, edit reader)
    if rests.is_empty() { continue }
    is_before_slot = cut < end and parts.get(1) is some(:slot(_, _))
    for selection in reader.selections(start, cut, :alone) {
      if is_before_slot and reader.leads_into(selection, cut) { continue }
      for rest in rests {
        found.push([Piece.slot(Slot { role, traits, selection })] + rest)
      }

      reader.check_count(found.size)
    }
  }

  found
}
