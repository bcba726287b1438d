// Finds every way to read some words as a list of phrases with places and exceptions. The scene's
// vocabulary is used here, but it's left to resolve.stet to say which readings fit its things. Only
// lists of places and shared words are sifted first, since there would be too many.
import ./all_but
import ./lookup
import ./phrases { Phrase, Place, Setting }
import ./problems { Problem }
import ./rewording
import ./rules
import ./scene { Scene }
import ./sources
import ./those { Sense }
import ./words

// What fills a slot, such as "the lamp and the boxes on the table except the small one". Each
// exception is a list, and is taken from what those before it leave.
pub data Selection { included: List<Phrase>, exceptions: List<List<Phrase>> = [] }

pub fn Selection.phrases(self) -> List<Phrase> { @included + @exceptions.flat_map(list => list) }

pub fn Selection.full_text(self) -> Text { @join(phrase => phrase.full_text()) }

pub fn Selection.paraphrase(self, sharers: Set<Int> = Set()) -> Text {
  @join(phrase => phrase.paraphrase(sharers))
}

// Such as "(the boxes except the red one)", which shows what the exception is taken from.
pub fn Selection.bracketed(self, sharers: Set<Int>) -> Text {
  if @exceptions.is_empty() { @paraphrase(sharers) } else { "({@paraphrase(sharers)})" }
}

fn Selection.join(self, text_of: fn(Phrase) -> Text) -> Text {
  included = all_but.included_as_said(self).map(text_of).join(" and ")
  if @exceptions.is_empty() { return included }
  exceptions = @exceptions.map(list => "except {list.map(text_of).join(" and ")}")
  "{included} {exceptions.join(" and ")}"
}

// The positions of the phrases that are shown with a place which another has too.
pub fn Selection.sharers(self) -> List<Int> {
  phrases.sharers(all_but.included_as_said(self) + @exceptions.flat_map(list => list))
}

pub fn Selection.pronoun(self) -> Text? {
  claim (result is not none) == rules.selection_has_pronoun(self)

  first_pronoun(@included) else @exceptions.filter_map(list => first_pronoun(list)).first()
}

fn first_pronoun(list: [Phrase]) -> Text? { list.filter_map(phrase => phrase.pronoun()).first() }

pub fn Selection.any_place(self, test: fn(Place) -> Bool) -> Bool {
  @included.any(phrase => phrase.any_place(test))
    or @exceptions.any(list => list.any(phrase => phrase.any_place(test)))
}

pub fn Selection.has_place_list(self) -> Bool { @phrases().any(phrase => phrase.has_place_list()) }

// Whether it asks for several things, whichever they turn out to be.
pub fn Selection.counts_several(self) -> Bool {
  @exceptions.is_empty() and @included.any(phrase => phrase.quantity is :exactly(_))
}

// Its exceptions that are only a number, as in "all but one".
pub fn Selection.excepted_numbers(self) -> List<Phrase> {
  @exceptions.flat_map(list => list.filter(phrase => phrase.is_only_a_number()))
}

data Span { start: Int, end: Int, setting: Setting, those: Sense = :pronoun }

// Reads spans of one utterance, and remembers them so that none is read twice.
pub type Reader {
  pub readonly said: List<Text>,
  pub readonly scene: read Scene,
  pub readonly max_readings: Int,
  phrases: Map<Span, List<Phrase>> = Map(),
  lists: Map<Span, List<List<Phrase>>> = Map(),
  fitting: Map<Phrase, Bool> = Map(),
}
  claim every _, known in @lists {
    every list in known { not list.is_empty() }
  }

pub fn Reader.new(said: [Text], scene: Scene, max_readings: Int) -> Reader {
  Reader { said, scene, max_readings }
}

// Returns a reader of other words, in the same scene.
pub fn Reader.over(self, said: [Text]) -> Reader {
  from self

  Reader(said, @scene, @max_readings)
}

// Each place in a row can describe any phrase before it, so readings multiply quickly.
pub fn Reader.check_count(self, reading_count: Int) {
  if reading_count > @max_readings { fail Problem.too_many_readings(@max_readings) }
}

pub fn Reader.selections(edit self, start: Int, end: Int, setting: Setting) -> List<Selection> {
  claim if succeeds {
    every selection in result { not selection.included.is_empty() }
  }

  var found = List<Selection>()
  for selection in @read_literally(start, end, setting) {
    found.append(rewording.readings(selection, self))
    @check_count(found.size)
  }

  found
}

// Returns each way to read these words as one more exception to a selection.
pub fn Reader.late_exceptions(
  edit self,
  selection: Selection,
  start: Int,
  end: Int,
) -> List<Selection> {
  claim if succeeds {
    every other in result { rules.adds_exception(other, selection) }
  }

  lists = @read_exception(start, end)
  lists.flat_map(list => rewording.with_late_exception(selection, list, self))
}

// Whether a selection is only the lead of a phrase that goes on at this position, as "that" is in
// "give that lamp". "That one" is whole.
pub fn Reader.leads_into(self, selection: Selection, at: Int) -> Bool {
  [phrase] = selection.included[..] else return false
  phrase.description.is_empty()
    and phrase.at + phrase.lead.size == at
    and phrase.lead[1..].last() != "one"
    and phrases.read_simple(@said[phrase.at..at + 1], phrase.at, :alone, @scene)
      .any(longer => longer.lead == phrase.lead or at + 1 == @said.size)
}

fn Reader.read_literally(edit self, start: Int, end: Int, setting: Setting) -> List<Selection> {
  claim if succeeds {
    every selection in result { not selection.included.is_empty() }
  }

  var found =
    @read_lists(@without_commas(start, end, setting)).map(included => Selection { included })
  for at in start + 1..end {
    opening = words.leading(@said[at..end], phrases.exception_openings) else continue
    for included in @read_lists(@without_commas(start, at, setting)) {
      for excepted in @read_exception(at + opening, end) {
        found.push(Selection { included, exceptions: [excepted] })
      }

      @check_count(found.size)
    }
  }

  found
}

// An exception is any list. If it ends with a source, that may have several places even after a
// singular phrase, since it's not that phrase which it describes.
fn Reader.read_exception(edit self, start: Int, end: Int) -> List<List<Phrase>> {
  span = Span { ..@without_commas(start, end, :among_others), those: :ones }
  var found = List<List<Phrase>>()
  for at in span.start + 1..span.end {
    if not sources.is_first_word(@said[at]) { continue }
    (opening, anchors) = @place_at(at, span) else continue
    for list in @read_lists(Span { ..span, end: at }) {
      last = list[list.size - 1]

      // Any place after a plural may have several anchors, so those are found below.
      if last.is_plural() or not sources.may_follow(last) { continue }
      for place in @read_place_lists(opening, anchors, span.those.later_in_places_of(last)) {
        found.push(list[..list.size - 1] + [Phrase { ..last, places: last.places + [place] }])
      }

      @check_count(found.size)
    }
  }

  found.append(@read_lists(span))
  found
}

// A comma at either end is only a pause, as in "move the boxes, except that one, to the shelf".
fn Reader.without_commas(self, start: Int, end: Int, setting: Setting) -> Span {
  var span = Span { start, end, setting }
  if span.start < span.end and @said[span.start] == "," { span.start += 1 }
  if span.start < span.end and @said[span.end - 1] == "," { span.end -= 1 }
  span
}

const separators: List<words.Term> = words.terms(",|and|, and")

// allow(may-not-terminate): each call has a shorter span, and `Limits.max_words` bounds those.
fn Reader.read_lists(edit self, span: Span) -> List<List<Phrase>> {
  claim if succeeds {
    every list in result { not list.is_empty() }
  }

  if @lists.get(span) is some(known) { return known }
  var found: List<List<Phrase>> = @read_phrases(span).map(phrase => [phrase])
  for at in span.start + 1..span.end {
    separator = words.leading(@said[at..span.end], separators) else continue
    for first in @read_phrases(Span { ..span, end: at }) {
      for rest in @read_lists(Span { ..span, start: at + separator }) { found.push([first] + rest) }
      @check_count(found.size)
    }
  }

  @lists[span] = found
  found
}

// A phrase is a simple one, or else a shorter phrase and then its last place.
// allow(may-not-terminate): each call has a shorter span, and `Limits.max_words` bounds those.
fn Reader.read_phrases(edit self, span: Span) -> List<Phrase> {
  if @phrases.get(span) is some(known) { return known }
  var found = phrases.read_simple(@said[span.start..span.end], span.start, span.setting, @scene)
  for at in span.start + 1..span.end {
    (opening, anchors) = @place_at(at, span) else continue
    for phrase in @read_phrases(Span { ..span, end: at }) {
      if span.those.takes_next_place(phrase) { continue }
      var places = @read_phrases(anchors).map(anchor => opening.with_anchors([anchor]))
      if phrase.is_plural() {
        places.append(@read_place_lists(opening, anchors, span.those.later_in_places_of(phrase)))
      }

      for place in take places {
        var placed = Phrase { ..phrase, places: phrase.places + [place] }
        span.those.apply(edit placed)
        found.push(placed)
      }

      @check_count(found.size)
    }
  }

  @phrases[span] = found
  found
}

// If a preposition begins here, returns a place with no anchors yet, and the words for those.
fn Reader.place_at(self, at: Int, span: Span) -> (Place, Span)? {
  preposition = try phrases.read_preposition(@said[at..span.end])
  start = at + preposition.word_count
  opening = Place {
    said: @said[at..start].join(" "),
    relations: preposition.relations,
    anchors: [],
  }

  (opening, Span { start, end: span.end, setting: :alone, those: span.those.within(opening) })
}

// Returns each way to give a place several anchors. A list is dropped if an anchor is absent, or
// its first or last holds nothing. It could never fit, and in "the cups on the table, the plates on
// the shelf, the keys in …", such lists would soon use up `Limits.max_readings`.
// `later` is the sense of "those" in any anchor after the first.
// allow(may-not-terminate): the span is shorter than that of the phrase which the place describes.
fn Reader.read_place_lists(edit self, opening: Place, span: Span, later: Sense) -> List<Place> {
  var found = List<Place>(), lists = @read_lists(span)
  for edit list in lists {
    if list.size == 1 { continue }
    for edit anchor in list[1..] { later.apply(edit anchor) }
    for shared in rewording.readings(Selection { included: list }, self) {
      anchors = shared.included
      ends = anchors.first_items(1) + anchors.last_items(1)
      if ends.all(end => @may_fit(everything_in(opening.with_anchors([end]))))
          and anchors.all(anchor => ends.has(anchor) or @may_fit(anchor)) {
        found.push(opening.with_anchors(anchors))
      }
    }

    @check_count(found.size)
  }

  found
}

fn everything_in(take place: Place) -> Phrase {
  Phrase { at: 0, said: "", quantity: :all, places: [place] }
}

fn Reader.may_fit(edit self, phrase: Phrase) -> Bool {
  if @fitting.get(phrase) is some(known) { return known }
  answer = lookup.may_fit(phrase, @scene)
  @fitting[phrase] = answer
  answer
}
