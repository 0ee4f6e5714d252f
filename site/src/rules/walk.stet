// The player's circuit: the features that she has taken for the charter's markers.

// The shepherd first tells what to look for, and if he's asked again he shows the way.
pub type Help = unaided | told | shown

// `marks` begins with the first marker, and has one more feature for each clause that's answered.
// The closing clause adds none, since it leads back to the first. `help` has one entry a clause.
pub type Walk {
  pub readonly marks: List<Int>,
  pub readonly help: List<Help>,
  pub readonly is_over: Bool = false,
}
  claim 1 <= @marks.size <= @help.size
  // Nothing is beaten twice.
  claim every later in 0..@marks.size {
    every earlier in 0..later { @marks[earlier] != @marks[later] }
  }

pub fn Walk.new(start: Int, clause_count: Size) -> Walk {
  require clause_count >= 1
  claim result.marks == [start] and result.help.size == clause_count and not result.is_over
  claim result.help.all(given => given == :unaided)

  Walk { marks: [start], help: List.filled(clause_count, Help.unaided) }
}

// The clause that she's following.
pub fn Walk.step(self) -> Int { @marks.size - 1 }

pub fn Walk.last_mark(self) -> Int { @marks[@step()] }

pub fn Walk.is_homeward(self) -> Bool { @marks.size == @help.size }

// She may beat the wrong thing, and isn't told so until the end.
pub fn Walk.can_beat(self, feature: Int) -> Bool {
  if @is_over { return false }
  if @is_homeward() { feature == @marks[0] } else { not @marks.has(feature) }
}

pub fn Walk.beat(edit self, feature: Int) {
  claim if old @is_over { identical(self, old self) }
  claim @marks == old @marks or @marks == old @marks + [feature]
  spec has_clauses_left = old @marks.size < old @help.size

  // Anything new is accepted, right or wrong, until only the closing clause is left.
  claim (@marks != old @marks)
    == (not old @is_over and has_clauses_left and not (old @marks).has(feature))

  // Then the start closes the circuit, and nothing else does.
  claim @is_over == (old @is_over or (not has_clauses_left and feature == @marks[0]))
  claim @help == old @help

  if not @can_beat(feature) { return }
  if @is_homeward() { @is_over = true } else { @marks.push(feature) }
}

pub fn Walk.take_back(edit self) {
  claim if old @is_over { identical(self, old self) }
  claim @help == old @help and @is_over == old @is_over

  // Just the last mark goes, and never the start.
  claim if not @is_over { @marks == (old @marks)[..max(old @marks.size - 1, 1)] }

  if not @is_over and @marks.size > 1 { @marks.truncate(@marks.size - 1) }
}

pub fn Walk.accept_help(edit self, step: Int, given: Help) {
  require 0 <= step < @help.size
  claim if old @is_over { identical(self, old self) }
  claim @marks == old @marks and @is_over == old @is_over and @help.size == old @help.size

  // The most help that she has had with a clause is what's remembered.
  claim if not @is_over { Int(@help[step]) == max(Int(given), Int((old @help)[step])) }
  claim every other in 0..@help.size { other == step or @help[other] == (old @help)[other] }

  if not @is_over and Int(given) > Int(@help[step]) { @help[step] = given }
}

pub fn Walk.give_up(edit self) {
  claim @marks == old @marks and @help == old @help and @is_over

  @is_over = true
}
