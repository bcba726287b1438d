// What an utterance may do to a dialog. None of this is compiled. It calls the code that reads
// words, and so holds for whatever that returns.
part of dialog

// Whether the step, and the dialog that it leaves, are right for what was said.
pub spec fn Dialog.may_take(self, step: Step, after: Dialog, text: Str, scene: Scene) -> Bool {
  @listen(text, scene) returns reader
    and (@obeys(step, after, reader) or @follows_up(step, after, reader))
}

// The words are a new command, and nothing of any earlier one is in it.
spec fn Dialog.obeys(self, step: Step, after: Dialog, reader: Reader) -> Bool {
  commands.read_command(@patterns, reader) returns command
    and (every reading in command { rules.are_unanswered(reading.pieces) })
    and @carries_out(step, after, command, reader.scene, @focus)
}

// The words cancel the open question or answer it.
spec fn Dialog.follows_up(self, step: Step, after: Dialog, reader: Reader) -> Bool {
  pending = @pending else return false
  if step is :canceled {
    return answers.is_cancel(reader.said)
      and after.pending is none
      and identical(after.focus, @focus)
  }

  answers.apply(pending.query, reader, pending.focus) returns some(progress) and match progress {
    :answered(command) => decisions.completes(command, pending.query)
      and @carries_out(step, after, command, reader.scene, pending.focus)
    :narrowed(query) => decisions.narrows(query, pending.query)
      and @asks(step, after, pending.focus)
      and after.pending is some(next)
      and identical(next.query, query)
  }
}

spec fn Dialog.carries_out(
  self,
  step: Step,
  after: Dialog,
  command: [Reading],
  scene: Scene,
  focus: Focus,
) -> Bool {
  any bound: List<Reading> {
    decisions.binds(bound, command, scene, focus)
      and if step is :act(deed) {
        decisions.may_act(deed, bound, scene, focus) and @has_acted(deed, after)
      } else {
        @asks(step, after, focus)
          and after.pending is some(next)
          and decisions.may_ask(next.query, bound, scene, focus)
      }
  }
}

// No question is left open, and pronouns now go by this deed, unless it has no slot.
spec fn Dialog.has_acted(self, deed: Deed, after: Dialog) -> Bool {
  has_slot = not deed.things.is_empty() or deed.target is not none or deed.tool is not none
  after.pending is none
    and if has_slot { rules.remembers(after.focus, deed) } else { identical(after.focus, @focus) }
}

// The question that's returned is the one that's kept, along with what its command's pronouns mean.
spec fn Dialog.asks(self, step: Step, after: Dialog, focus: Focus) -> Bool {
  step is :ask(question)
    and after.pending is some(next)
    and next.question == question
    and decisions.shows(question, next.query)
    and identical(next.focus, focus)
    and identical(after.focus, @focus)
}

// After a problem, pronouns mean what they did, and any question is as it was or has been dropped.
pub spec fn Dialog.is_undisturbed(self, after: Dialog) -> Bool {
  identical(after.focus, @focus) and (after.pending is none or identical(after.pending, @pending))
}

// Rule 4 of NOTES.md. The words give or complete a command whose pronoun means something that's
// gone. `hears_at_dead_end` covers those that only try to go on with one.
pub spec fn Dialog.hears_of_lost(self, text: Str, scene: Scene) -> Bool {
  @listen(text, scene) returns reader and match @pending {
    none => @is_lost_command(reader)
    some(pending) => not answers.is_cancel(reader.said) and @is_lost_reply(pending, reader)
  }
}

// The open question has lost its pronoun's thing or all its options, and the words aren't a new
// command.
spec fn Dialog.is_stuck(self, pending: Pending, reader: Reader) -> Bool {
  (decisions.asks_of_lost(pending.query, reader.scene, pending.focus)
      or decisions.offers_only_lost(pending.query, reader.scene))
    and commands.read_command(@patterns, reader) returns []
}

// Nothing can answer the open question any more, and the words are no cancel or new command.
pub spec fn Dialog.hears_at_dead_end(self, text: Str, scene: Scene) -> Bool {
  pending = @pending else return false
  @listen(text, scene) returns reader
    and not answers.is_cancel(reader.said)
    and @is_stuck(pending, reader)
}

spec fn Dialog.is_lost_reply(self, pending: Pending, reader: Reader) -> Bool {
  answers.apply(pending.query, reader, pending.focus) returns progress and match progress {
    none => @is_lost_command(reader)
    some(:narrowed(_)) => false
    // The rest of a command that doesn't fit may be a new command.
    some(:answered(command)) => decisions.speak_of_lost(command, reader.scene, pending.focus)
      and (pending.query is not :rest(_) or commands.read_command(@patterns, reader) returns [])
  }
}

spec fn Dialog.is_lost_command(self, reader: Reader) -> Bool {
  commands.read_command(@patterns, reader) returns command
    and decisions.speak_of_lost(command, reader.scene, @focus)
}
