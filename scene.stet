// The things that are present, and the words that fit each of them.
import unicode
import ./rules
import ./words { Term }

pub table Relation | preposition: Str {
  on               | "on"
  inside           | "in"
  under            | "under"
  above            | "above"
  behind           | "behind"
  in_front         | "in front of"
  beside           | "beside"
  at               | "at"
}

// Where a thing is, relative to the thing that has this id. If that one isn't in the scene, the
// location has no effect.
pub data Location { relation: Relation, id: Text }

pub data Thing {
  // Identifies the thing in actions, and from one scene to the next.
  id: Text,
  // Singular nouns. Questions use the first.
  names: List<Text>,
  adjectives: List<Text> = [],
  // Only these are known. A key in a box in the hall isn't "in the hall" unless that's listed too.
  locations: List<Location> = [],
  // Only needed for a plural that spelling doesn't give, such as "cacti".
  plurals: List<Text> = [],
  // Scenery can be named, but "everything" leaves it out.
  is_scenery: Bool = false,
  // Such as "switchable", for a slot to ask for. They're matched exactly, and nobody can say them.
  traits: List<Text> = [],
}

// Each case holds the id of the thing that's at fault.
pub type SceneError = duplicate_id(Text) | no_name(Text) | blank_word(Text) | blank_trait(Text)

SceneError is Shown {
  fn text(self) -> Text {
    match self {
      :duplicate_id(id) => "two things have the id {id}"
      :no_name(id) => "the thing {id} has no name"
      :blank_word(id) => "the thing {id} has a name or an adjective with no words in it"
      :blank_trait(id) => "the thing {id} has a blank trait"
    }
  }
}

// A thing, with its words in the form that commands are compared with.
internal data Entry {
  // Such as "the small red box", spelled as the caller gave it.
  label: Text,
  // Both singular and plural.
  names: List<Term>,
  adjectives: List<Term>,
  locations: List<Location>,
  is_scenery: Bool,
  traits: List<Text>,
}

pub type Scene {
  internal entries: Map<Text, Entry> = Map(),
  singulars: Set<Term> = Set(),
  plurals: Set<Term> = Set(),
  adjectives: Set<Term> = Set(),
  longest_term: Size = 0,
}

pub fn Scene.new(things: [Thing]) -> Scene fails SceneError {
  claim if succeeds {
    every id: Text {
      result.has(id) == any thing in things { thing.id == id }
    }
  }

  claim if succeeds {
    every thing in things {
      result.entries.get(thing.id) is some(entry) and is_entry_for(entry, thing)
    }
  }

  var scene = Scene {}
  for thing in things { scene.add(thing) }
  scene
}

// An entry has its thing's own words, locations and traits. How words are split and made plural
// isn't said.
spec fn is_entry_for(entry: Entry, thing: Thing) -> Bool {
  entry.locations == thing.locations
    and entry.is_scenery == thing.is_scenery
    and entry.traits == thing.traits
    and are_terms_for(entry.adjectives, thing.adjectives)
    and (every text in thing.names + thing.plurals { entry.names.has(words.split(text)) })
    and every name in entry.names { is_name_of(name, thing) }
}

spec fn are_terms_for(terms: [Term], texts: [Text]) -> Bool {
  terms.size == texts.size and every at, text in texts { terms[at] == words.split(text) }
}

spec fn is_name_of(name: Term, thing: Thing) -> Bool {
  (any text in thing.plurals { name == words.split(text) }) or any text in thing.names {
    term = words.split(text)
    not term.is_empty() and (name == term or words.plurals(term).has(name))
  }
}

pub fn Scene.has(self, id: Str) -> Bool { @entries.has(id) }

fn Scene.add(edit self, thing: Thing) fails SceneError {
  claim if succeeds {
    not (old @entries).has(thing.id)
      and @entries.get(thing.id) is some(entry)
      and is_entry_for(entry, thing)
  }

  claim every id: Text { id == thing.id or @entries.get(id) == (old @entries).get(id) }

  if @entries.has(thing.id) { fail :duplicate_id(thing.id) }
  name = thing.names.first() else fail :no_name(thing.id)
  singulars = to_terms(thing.names, thing.id)
  plurals = singulars.flat_map(term => words.plurals(term)) + to_terms(thing.plurals, thing.id)
  adjectives = to_terms(thing.adjectives, thing.id)
  if thing.traits.any(words.is_blank) { fail :blank_trait(thing.id) }

  for term in singulars + plurals + adjectives { @longest_term = max(@longest_term, term.size) }
  @singulars.extend(singulars)
  @plurals.extend(plurals)
  @adjectives.extend(adjectives)
  @entries[thing.id] = Entry {
    label: with_article((thing.adjectives + [name]).join(" ")),
    names: singulars + plurals,
    adjectives,
    locations: thing.locations,
    is_scenery: thing.is_scenery,
    traits: thing.traits,
  }
}

// A capital letter marks a proper name, such as "Ann".
fn with_article(label: Str) -> Text {
  if label.char_list().first() is some(first) and unicode.is_upper(first) {
    label
  } else {
    "the {label}"
  }
}

fn to_terms(texts: [Text], id: Str) -> List<Term> fails SceneError {
  claim if succeeds {
    are_terms_for(result, texts) and every term in result { not term.is_empty() }
  }

  terms = texts.map(text => words.split(text))
  if terms.any(term => term.is_empty()) { fail :blank_word(id) }
  terms
}

// Whether the thing is present, and has none of the traits that a slot names.
internal fn Scene.is_unsuitable(self, id: Text, traits: [Text]) -> Bool {
  claim result == (@entries.has(id) and not rules.suits(id, traits, self))

  not traits.is_empty()
    and @entries.get(id) is some(entry)
    and not traits.any(wanted => entry.traits.has(wanted))
}

// All that's known of an absent thing is its id.
internal fn Scene.label(self, id: Text) -> Text { @entries.get(id)?.label else id }

// Such as " on the table in the hall", or nothing.
internal fn Scene.whereabouts(self, id: Text) -> Text {
  entry = @entries.get(id) else return ""
  places = entry.locations.filter(location => @entries.has(location.id))
  places.map(place => " {place.relation.preposition} {@label(place.id)}").join("")
}

// Whether the word at this position is part of a name or an adjective of something that's present.
internal fn Scene.knows_term_around(self, said: [Text], at: Int) -> Bool {
  for start in max(0, at + 1 - @longest_term)..=at {
    for end in at + 1..=min(said.size, start + @longest_term) {
      if @is_name(said[start..end]) or @adjectives.has(said[start..end]) { return true }
    }
  }

  false
}

internal fn Scene.is_name(self, term: [Text]) -> Bool { @singulars.has(term) or @plurals.has(term) }

internal fn Scene.starts_with_adjective(self, said: [Text]) -> Bool {
  for end in 1..=min(said.size, @longest_term) {
    if @adjectives.has(said[..end]) { return true }
  }

  false
}

internal fn Scene.ends_in_adjective(self, said: [Text]) -> Bool {
  for start in max(0, said.size - @longest_term)..said.size {
    if @adjectives.has(said[start..]) { return true }
  }

  false
}

// Returns where the shortest name that the words end with begins.
internal fn Scene.name_start(self, said: [Text]) -> Int? {
  for start in reverse 0..said.size {
    if @is_name(said[start..]) { return start }
  }

  none
}

// Returns where the name begins, in words that describe a thing. In "blue coffee table" it's at
// "coffee", though "table" is a name too, unless "coffee" is an adjective of such a thing.
internal fn Scene.noun_start(self, said: [Text]) -> Int? {
  shortest = try @name_start(said)
  for start in reverse 0..=shortest {
    (adjectives, name) = (said[..start], said[start..])
    if @is_name(name)
        and @entries.any(
          (_, entry) => entry.names.has(name) and entry.is_described_by(adjectives)
        ) {
      return start
    }
  }

  shortest
}

// Returns each position at which one of these adjectives ends and the next begins.
internal fn Scene.adjective_breaks(self, said: [Text]) -> List<Int> {
  List
    .filled_by(said.size, at => at)
    .filter(at => @ends_in_adjective(said[..at]) and @starts_with_adjective(said[at..]))
}

// A noun that could be either, such as "sheep", counts as singular, since that's the one that asks.
internal fn Scene.ends_in_plural(self, said: [Text]) -> Bool {
  for start in 0..said.size {
    if @is_name(said[start..]) { return not @singulars.has(said[start..]) }
  }

  false
}

// Whether the words are one of the thing's names, after any number of its adjectives.
internal fn Entry.is_called(self, said: [Text]) -> Bool {
  claim result == rules.are_adjectives_and_name(said, self)

  @names.any(name => said.ends_with(name) and @is_described_by(said[..said.size - name.size]))
}

// Whether each word is one of the thing's adjectives, or part of one that was said in full.
internal fn Entry.is_described_by(self, said: [Text]) -> Bool {
  claim result == rules.are_adjectives(said, @adjectives)

  var covered = 0
  for at in 0..said.size {
    invariant at <= covered <= said.size
    invariant every done in 0..covered { rules.is_in_adjective(said, done, @adjectives) }
    invariant every start in 0..at {
      every adjective in @adjectives {
        if said[start..].starts_with(adjective) { start + adjective.size <= covered }
      }
    }

    covered = max(covered, at + @adjective_size(said[at..]))

    if covered <= at { return false }
  }

  true
}

// The size of the longest of the thing's adjectives that the words begin with, or 0.
fn Entry.adjective_size(self, said: [Text]) -> Size {
  claim every adjective in @adjectives {
    if said.starts_with(adjective) { adjective.size <= result }
  }

  claim result == 0
    or any adjective in @adjectives { said.starts_with(adjective) and adjective.size == result }

  var longest: Size = 0
  for adjective in @adjectives {
    if said.starts_with(adjective) { longest = max(longest, adjective.size) }
  }

  longest
}
