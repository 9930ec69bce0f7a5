// Joins each D.C. and D.S. of a draft to its Segno, its Fine or its To Coda.
part of draft

// A sign that a D.C. or D.S. refers to. A segno stands before its passage, and the others after.
type Landmark { label: Text, passage: Size, line: Int, is_used: Bool = false }

fn Draft.add_return(edit self, kind: ReturnKind, goal: Goal, with_repeats: Bool) {
  at = @last_passage(kind.label)
  if @stage is :in_body(_, _) { fail @mistake("{kind.label} can't be between |: and :|") }
  if @stage is :in_ending(_, endings) {
    @require_bars_since(endings[endings.size - 1].start, "an ending")
    if endings.size == 1 {
      fail @mistake("{kind.label} can't be in a repeat's first ending")
    }
  }

  @leave_repeat()
  if @passages[at].return_sign is not none { fail @mistake("this bar already has a D.C. or D.S.") }

  to = match kind {
    :da_capo => 0
    :dal_segno =>
      use_landmark(edit @segno, 0, at) else fail @mistake("D.S. needs a Segno at an earlier bar")
  }

  until: Until = match goal {
    :plain => :play_through
    :al_fine => :fine(use_landmark(edit @fine, to, at) else fail @out_of_reach(kind, "Fine"))
    :al_coda =>
      :to_coda(use_landmark(edit @to_coda, to, at) else fail @out_of_reach(kind, "To Coda"))
  }

  @passages[at].return_sign = Return { kind, to, until, with_repeats }
  @has_return = true
  @expected = goal.next
}

// A coda begins right after its return sign, so the word itself only has to be there.
fn Draft.start_coda(edit self) { @expected = :any_symbol }

// Marks a landmark as used and returns its passage, provided that it's from `first` to `last`.
fn use_landmark(edit landmark: Landmark?, first: Size, last: Size) -> Size? {
  edit sign = landmark else return none
  if sign.passage < first or sign.passage > last { return none }
  sign.is_used = true
  sign.passage
}

// A Fine or a To Coda goes with the passage before it, so that has to be in the same ending.
fn Draft.exit_sign(self, previous: Landmark?, label: Str) -> Landmark {
  passage = @last_passage(label)
  if @is_before_ending(passage) {
    fail @mistake("{label} needs a bar before it in this ending")
  }

  @replacement(previous, label, passage)
}

// A return refers to the nearest landmark of each kind, so the previous one is out of reach now.
fn Draft.replacement(self, previous: Landmark?, label: Str, passage: Size) -> Landmark {
  @require_used(previous)
  Landmark { label, passage, line: @line }
}

fn Draft.require_used(self, landmark: Landmark?) {
  if landmark is some(sign) and not sign.is_used {
    fail @mistake_at(sign.line, "no D.C. or D.S. refers to this {sign.label}")
  }
}

// A return doesn't reach the earlier endings of a repeat, or doesn't leave from them.
fn Draft.refuse_landmarks_since(self, start: Size) {
  for landmark in [@segno, @fine, @to_coda] {
    if landmark is some(sign) and sign.passage >= start {
      fail @mistake_at(sign.line, "{sign.label} can't be in an ending that's followed by :|")
    }
  }
}

fn Draft.last_passage(self, label: Str) -> Size {
  if @passages.is_empty() { fail @mistake("{label} needs a bar before it") }
  @passages.size - 1
}

fn Draft.out_of_reach(self, kind: ReturnKind, label: Str) -> Mistake {
  @mistake("there is no {label} in the bars that this {kind.label} plays again")
}

fn Draft.misplaced_coda(self) -> Mistake {
  @mistake("\"al Coda\" and \"Coda\" go together, as in \"D.S. al Coda Coda 41-48\"")
}
