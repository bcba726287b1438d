// Carries what was last spoken of, and any open question, from one utterance to the next. It says
// whether words are a cancel, an answer or a new command.
part dialog_rules

import ./answers
import ./commands
import ./decide { Decision, Query }
import ./decisions
import ./middles
import ./outcomes { Deed }
import ./patterns { Pattern }
import ./problems { Mention, Problem }
import ./pronouns { Focus }
import ./questions { Question }
import ./readings { Reading }
import ./rules
import ./scene { Scene }
import ./selections { Reader }
import ./sifting
import ./words

// These bound the work that one utterance can cause.
pub data Limits { max_words: Int = 100, max_readings: Int = 200 }

pub type Step = act(Deed) | ask(Question) | canceled

// A question that hasn't been answered. Until it is, pronouns mean what they did in its command.
// `has_shown_readings` says that it, or an earlier question about its command, spelled those out.
data Pending { query: Query, question: Question, focus: Focus, has_shown_readings: Bool }

pub type Dialog {
  limits: Limits,
  pub readonly patterns: List<Pattern> = [],
  pub readonly focus: Focus = Focus {},
  pending: Pending? = none,
}
  claim every pattern in @patterns { rules.has_distinct_slots(pattern) }
  claim if @pending is some(pending) {
    decisions.shows(pending.question, pending.query) and decisions.follows(pending.query, @patterns)
  }

pub fn Dialog.new(limits: Limits) -> Dialog { Dialog { limits } }

pub fn Dialog.add_pattern(edit self, text: Str, verb: Int) {
  claim if succeeds {
    @patterns.last() is some(added) and added.verb == verb and @patterns == old @patterns + [added]
  } else {
    @patterns == old @patterns
  }

  @patterns.push(patterns.parse(text, verb, @patterns))
}

pub fn Dialog.mention(edit self, ids: [Text], scene: Scene) {
  claim rules.is_only_on(@focus, ids)
  claim identical(self, Dialog { ..old self, focus: @focus })

  @focus = Focus { subjects: Map.of(ids, id => (id, scene.label(id))) }
}

pub fn Dialog.question(self) -> Question? { @pending?.question }
pub fn Dialog.cancel(edit self) { @pending = none }

pub fn Dialog.hear(edit self, text: Str, scene: Scene) -> Step fails Problem {
  claim if succeeds and result is :act(deed) { rules.are_present(deed, scene) }
  claim if succeeds and result is :act(deed) { rules.fills_pattern(deed, @patterns, scene) }
  claim if succeeds { (old self).may_take(result, self, text, scene) }
  claim if fails { (old self).is_undisturbed(self) }
  claim if (old self).hears_of_lost(text, scene) { fails :gone(_) }
  claim if (old self).hears_at_dead_end(text, scene) { fails :gone(_) and @question() is none }

  reader = @listen(text, scene)
  var unanswered = Problem.not_an_answer
  if @pending is some(pending) {
    if answers.is_cancel(reader.said) {
      @cancel()
      return :canceled
    }

    if @dead_end(pending, reader) is some(problem) {
      @cancel()
      fail problem
    }

    if @try_answer(pending, reader, edit unanswered) is some(step) { return step }
  }

  command = commands.read_command(@patterns, reader)
  if command.is_empty() and @pending is not none { fail unanswered }
  @cancel()
  decision = @interpret(command, scene, @focus)
  @conclude(decision, @focus, scene)
}

fn Dialog.listen(self, text: Str, scene: Scene) -> Reader fails Problem {
  from scene

  spoken = words.split(text)
  if spoken.size > @limits.max_words { fail :too_long(@limits.max_words) }
  Reader(@without_please(spoken), scene, @limits.max_readings)
}

// No answer can complete a command whose pronoun has lost its thing, or choose among things that
// have all gone. Returns that problem, unless the words may be a new command.
fn Dialog.dead_end(self, pending: Pending, reader: Reader) -> Problem? {
  proved require decisions.shows(pending.question, pending.query)
  claim result is none or result is some(:gone(_))
  claim if @is_stuck(pending, reader) { result is not none }

  problem =
    try (pending.query.lost(reader.scene, pending.focus) else pending.question.lost(reader.scene))
  command = commands.read_command(@patterns, reader) catch _ { return none }
  if command.is_empty() { problem } else { none }
}

// Returns none if what was said isn't an answer. It may yet be a new command, so the reason is left
// in `unanswered` in case it isn't.
fn Dialog.try_answer(edit self, pending: Pending, reader: Reader, edit unanswered: Problem) -> Step?
    fails Problem {
  proved require decisions.follows(pending.query, @patterns)
  claim if succeeds and result is some(:act(deed)) {
    rules.are_present(deed, reader.scene) and rules.fills_pattern(deed, @patterns, reader.scene)
  }

  progress = answers.apply(pending.query, reader, pending.focus) catch problem {
    // "Look at it" can be read as a description too, and its pronoun mustn't block the command.
    if problem is not :gone(_) | :nothing_mentioned(_) { fail problem }
    unanswered = problem
    return none
  }

  decision = match try progress {
    :narrowed(query) => Decision.ask(query)
    // The whole command is resolved again, since the scene may have changed since it was given.
    :answered(command) => @interpret(command, reader.scene, pending.focus) catch problem {
      if pending.query is :rest(_) {
        unanswered = problem
        return none
      }

      // After "both" for a verb that takes one thing, another answer can still do.
      if problem is not :only_one(_) { @cancel() }
      fail problem
    }
  }

  prove if progress is some(:answered(_)) {
    decisions.is_from(decision, @patterns, reader.scene)
  } by {
    if progress is some(:answered(command)) {
      decisions.answers_keep_to_patterns(command, pending.query, @patterns)
    }
  }

  @conclude(decision, pending.focus, reader.scene)
}

fn Dialog.interpret(self, take command: List<Reading>, scene: Scene, focus: Focus) -> Decision
    fails Problem {
  claim if succeeds {
    any bound: List<Reading> {
      decisions.binds(bound, old command, scene, focus)
        and decisions.is_right(result, bound, scene, focus)
    }
  }

  claim if succeeds and rules.all_follow(old command, @patterns) {
    decisions.is_from(result, @patterns, scene)
  }

  claim if succeeds and result is :act(deed) { rules.are_present(deed, scene) }
  claim if decisions.speak_of_lost(old command, scene, focus) { fails :gone(_) }

  // There's only a problem if no reading fits, or the ones to go by all pass over a middle place.
  claim if fails {
    any bound: List<Reading> {
      decisions.binds(bound, old command, scene, focus)
        and (decisions.are_all_dropped(bound, scene, focus)
          or (not @has_shown_readings() and decisions.pass_over_middle(bound, scene, focus)))
    }
  }

  bound = pronouns.bind(command, scene, focus)
  proof decisions.binding_keeps_the_rest(bound, old command, @patterns, scene, focus)
  fitting = sifting.sift(bound, scene, focus)

  // A reading that was spelled out in a question and then chosen does what it said.
  if not @has_shown_readings() { middles.check(fitting, scene, focus) }
  decision = decide.decide(fitting)
  prove if rules.all_follow(bound, @patterns) { decisions.is_from(decision, @patterns, scene) } by {
    decisions.keeps_to_patterns(decision, bound, @patterns, scene, focus)
  }

  decision
}

fn Dialog.conclude(edit self, take decision: Decision, focus: Focus, scene: Scene) -> Step {
  proved require if decision is :ask(query) { decisions.follows(query, @patterns) }
  claim match old decision {
    :act(deed) =>
      result is :act(done) and identical(done, deed) and (old self).has_acted(deed, self)
    :ask(query) => (old self).asks(result, self, focus)
      and @pending is some(next)
      and identical(next.query, query)
  }

  match take decision {
    :act(deed) => {
      @cancel()
      subjects = deed.subjects()
      if not subjects.is_empty() {
        @mention(subjects, scene)
        @focus.target = deed.target.map(id => Mention { id, text: scene.label(id) })
        @focus.tool = deed.tool.map(id => Mention { id, text: scene.label(id) })
      }

      :act(deed)
    }
    :ask(query) => {
      question = questions.word(query, scene)
      has_shown_readings = @has_shown_readings() or query is :which_meaning(_)
      @pending = Pending { query, question, focus, has_shown_readings }
      :ask(question)
    }
  }
}

// A new command has canceled any question before this is asked.
fn Dialog.has_shown_readings(self) -> Bool { @pending?.has_shown_readings == true }

fn Dialog.without_please(self, said: [Text]) -> [Text] {
  from said

  if @patterns.any(pattern => pattern.parts.any(part => part.accepts("please"))) { return said }
  start = said.find_where(is_content) else return []
  last = said.find_last_where(is_content) else return []
  said[start..last + 1]
}

fn is_content(word: Text) -> Bool { word != "please" and word != "," }
