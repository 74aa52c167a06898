// The commands that choose the chant, and which verses are intoned.
part of app

pub fn App.open_chant_menu(edit self) {
  chants = @psalm.chants()
  var trial = copy @psalm
  choices = chants.map(each => {
    trial.choose_chant(each)
    Choice { chant: each, flagged: trial.flagged().size }
  })

  @dialog = :chant_menu(ChantMenu { choices, selected: chants.find(@psalm.chant) else 0 })
}

pub fn App.choose_chant(edit self, chosen: Chant) {
  claim identical(@psalm, Psalm { ..old @psalm, chant: chosen })

  @change((edit changed) => changed.choose_chant(chosen))
  @finish_chant_change()
}

pub fn App.define_chant(edit self, defined: Chant, replaces: Size?) {
  claim identical(@psalm, Psalm { ..old @psalm, chant: defined, own_chants: @psalm.own_chants })

  @change((edit changed) => changed.define_chant(defined, replaces))
  @finish_chant_change()
}

fn App.finish_chant_change(edit self) {
  @dialog = none
  stranded = @psalm.flagged().sum(id => @psalm.words(id).sum(each => each.marks.size))
  if stranded > 0 {
    @tell("Kept {word.hand_marks(stranded)} in flagged lines. Press n to see them.")
  }
}

pub fn App.step_intoned(edit self) {
  @change((edit changed) => changed.intoned = changed.intoned.next())
  @tell(match @psalm.intoned {
    :no_verse => "No verse is intoned."
    :first_verse => "The first verse is intoned."
    :every_verse => "All verses are intoned."
  })
}
