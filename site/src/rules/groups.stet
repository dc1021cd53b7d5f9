// Names that are filed under other names, such as each issue's supporters.

const nobody = Set<Text>()

pub type Groups { members: Map<Text, Set<Text>> = Map() }

pub fn Groups.new() -> Groups { Groups {} }

pub fn Groups.of(self, owner: Text) -> read Set<Text> { @members.get(owner) else nobody }

pub fn Groups.has(self, owner: Text, member: Text) -> Bool { @of(owner).has(member) }

pub fn Groups.add(edit self, owner: Text, member: Text) {
  claim every a: Text, b: Text {
    @has(a, b) == (old @has(a, b) or (a == owner and b == member))
  }

  @members.get_or_insert(owner, Set<Text>()).add(member)
}

pub fn Groups.add_all(edit self, owner: Text, members: [Text]) {
  claim every a: Text, b: Text {
    @has(a, b) == (old @has(a, b) or (a == owner and members.has(b)))
  }

  for member in members { @add(owner, member) }
}

// Returns the starts, what's filed under them, what's filed under that, and so on.
pub fn Groups.reach(self, starts: [Text]) -> Set<Text> {
  claim @is_reached(result, starts)
  claim every name in result {
    starts.has(name) or any owner in result { owner != name and @has(owner, name) }
  }

  var found = Set.of(starts), done = 0
  while done < found.size {
    invariant 0 <= done <= found.size
    invariant every start in starts { found.has(start) }
    invariant every at in 0..done {
      every member: Text {
        if @has(found.key_at(at), member) { found.has(member) }
      }
    }

    invariant every other: SpecSet<Text> {
      if @is_closed(other, starts) {
        every name in found { other.has(name) }
      }
    }

    invariant every name in found {
      starts.has(name) or any owner in found { owner != name and @has(owner, name) }
    }

    found.add_all(@of(copy found.key_at(done)))
    done += 1
  }

  found
}

// `found` is the smallest set that has the starts, and that no step leads out of.
pub spec fn Groups.is_reached(self, found: Set<Text>, starts: [Text]) -> Bool {
  @is_closed(SpecSet.of(found.keys()), starts) and every other: SpecSet<Text> {
    if @is_closed(other, starts) {
      every name in found { other.has(name) }
    }
  }
}

pub spec fn Groups.is_closed(self, found: SpecSet<Text>, starts: [Text]) -> Bool {
  (every start in starts { found.has(start) }) and every owner: Text, member: Text {
    if found.has(owner) and @has(owner, member) { found.has(member) }
  }
}
