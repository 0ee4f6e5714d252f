// The player's circuit: the features that she has taken for the charter's markers.

// The shepherd first tells what to look for, and if he's asked again he shows the way.
pub type Help = unaided | told | shown

// `marks` begins with the first marker, and has one more feature for each clause that's answered.
// The closing clause adds none, since it leads back to the first. `help` has one entry a clause.
pub type Walk {
  pub readonly marks: List<Int>,
  pub readonly help: List<Help>,
  pub readonly is_over: Bool = false,
}
  claim 1 <= @marks.size <= @help.size
  // Nothing is beaten twice.
  claim every later in 0..@marks.size {
    every earlier in 0..later { @marks[earlier] != @marks[later] }
  }

pub fn Walk.new(start: Int, clause_count: Size) -> Walk {
  require clause_count >= 1

  Walk { marks: [start], help: List.filled(clause_count, Help.unaided) }
}

// The clause that she's following.
pub fn Walk.step(self) -> Int { @marks.size - 1 }

pub fn Walk.last_mark(self) -> Int { @marks[@step()] }

pub fn Walk.is_homeward(self) -> Bool { @marks.size == @help.size }

// She may beat the wrong thing, and isn't told so until the end.
pub fn Walk.can_beat(self, feature: Int) -> Bool {
  if @is_over { return false }
  if @is_homeward() { feature == @marks[0] } else { not @marks.has(feature) }
}

pub fn Walk.beat(edit self, feature: Int) {
  claim if old @is_over { identical(self, old self) }
  claim @marks == old @marks or @marks == old @marks + [feature]

  if not @can_beat(feature) { return }
  if @is_homeward() { @is_over = true } else { @marks.push(feature) }
}

pub fn Walk.take_back(edit self) {
  claim if old @is_over { identical(self, old self) }
  claim @help == old @help

  if not @is_over and @marks.size > 1 { @marks.truncate(@marks.size - 1) }
}

pub fn Walk.accept_help(edit self, step: Int, given: Help) {
  require 0 <= step < @help.size
  claim if old @is_over { identical(self, old self) }

  if not @is_over and Int(given) > Int(@help[step]) { @help[step] = given }
}

pub fn Walk.give_up(edit self) {
  claim @marks == old @marks and @help == old @help

  @is_over = true
}
