// Follows each chain of duplicates to the issue that survives at its end.
import ./tracker { Id, Issue }

pub type Folding { survivors: Map<Id, Id> }

pub fn Folding.survivor(self, id: Id) -> Id { @survivors.get(id) else id }

// Only duplicates are folded away, and each ends up with its original, however long the chain.
pub spec fn Folding.is_right_for(self, issues: Map<Id, Issue>) -> Bool {
  @has_no_chains()
    and (every id: Id {
      @survivor(id) == id or (issues.has(id) and issues[id].original() is not none)
    })
    and (every id, issue in issues { @keeps_together(id, issue) })
}

spec fn Folding.has_no_chains(self) -> Bool {
  every id: Id { @survivor(@survivor(id)) == @survivor(id) }
}

spec fn Folding.keeps_together(self, id: Id, issue: Issue) -> Bool {
  if issue.state is :duplicate(some(original)) { @survivor(id) == @survivor(original) }
}

pub spec fn has_its_originals(family: SpecSet<Id>, issues: Map<Id, Issue>) -> Bool {
  every id, issue in issues {
    if family.has(id) and issue.state is :duplicate(some(original)) { family.has(original) }
  }
}

spec fn Folding.stays_within(self, family: SpecSet<Id>) -> Bool {
  every id: Id {
    if family.has(id) { family.has(@survivor(id)) }
  }
}

// Issues that are closed as duplicates of each other end up together too, under one of them.
pub fn fold(issues: Map<Id, Issue>) -> Folding {
  claim result.is_right_for(issues)

  // A survivor is on its duplicate's own chain, so not even a circle joins an unrelated issue.
  claim every family: SpecSet<Id> {
    if has_its_originals(family, issues) { result.stays_within(family) }
  }

  var folding = Folding { survivors: Map() }
  for id, issue in issues {
    invariant every other: Id {
      folding.survivor(other) == other
        or (issues.has(other) and issues[other].original() is not none and not _rest.has(other))
    }

    // A merge moves a whole group, so it never parts a duplicate from its original.
    invariant every other, done in issues {
      _rest.has(other) or folding.keeps_together(other, done)
    }

    if issue.original() is some(original) { folding.merge(id, folding.survivor(original)) }
  }

  folding
}

// Moves a survivor, and all that has been folded into it, to `target`.
fn Folding.merge(edit self, id: Id, target: Id) {
  proved require @survivor(id) == id
  claim every other: Id {
    @survivor(other) == if old @survivor(other) == id { target } else { old @survivor(other) }
  }

  for _, edit survivor in @survivors {
    if survivor == id { survivor = target }
  }

  @survivors[id] = target
}
