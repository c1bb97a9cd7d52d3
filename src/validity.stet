// What's true of all the saved lines at once. `State.invariants` keeps it so, and the proofs of the
// figures start from it.
part of state

// Each line is saved under its own id, and no two counts stand at one moment.
pub spec fn State.is_valid(self) -> Bool {
  every id: Text {
    if @lines.row(id) is some(line) {
      line.id == id and (not line.is_standing_count() or @has_no_other_count(id, line.at))
    }
  }
}

pub proof fn a_new_state_is_valid() { claim State {}.is_valid() }

pub spec fn State.has_no_other_count(self, id: Str, at: Moment) -> Bool {
  every other: Text {
    if @lines.row(other) is some(line) and line.is_standing_count() and line.at == at {
      other == id
    }
  }
}

// Returns whether no count stands at that moment, other than the one with this id.
pub fn State.is_only_count(self, id: Str, at: Moment) -> Bool {
  claim result == @has_no_other_count(id, at)

  ids = @lines.all_with_key(it => it.counts, at).keys()
  ids.all(other => other == id)
}

fn State.has_valid_lines(self) -> Bool {
  claim if result { @is_valid() }

  for (id, line) in @lines.all().to_list() {
    if line.id != id { return false }
    if line.is_standing_count() and not @is_only_count(id, line.at) { return false }
  }

  true
}
