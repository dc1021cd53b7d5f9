// Names that are filed under other names, such as each issue's supporters.

const nobody = Set<Text>()

pub type Groups { members: Map<Text, Set<Text>> = Map() }

pub fn Groups.new() -> Groups { Groups {} }

pub fn Groups.of(self, owner: Text) -> read Set<Text> { @members.get(owner) else nobody }

pub fn Groups.has(self, owner: Text, member: Text) -> Bool { @of(owner).has(member) }

pub fn Groups.add(edit self, owner: Text, member: Text) {
  claim every a: Text, b: Text {
    @has(a, b) == (old @has(a, b) or (a == owner and b == member))
  }

  @members.get_or_insert(owner, Set<Text>()).add(member)
}

pub fn Groups.add_all(edit self, owner: Text, members: [Text]) {
  claim every a: Text, b: Text {
    @has(a, b) == (old @has(a, b) or (a == owner and members.has(b)))
  }

  for member in members { @add(owner, member) }
}

// Returns the starts, what's filed under them, what's filed under that, and so on.
pub fn Groups.reach(self, starts: [Text]) -> Set<Text> {
  var found = Set.of(starts), done = 0
  while done < found.size {
    found.add_all(@of(copy found.key_at(done)))
    done += 1
  }

  found
}
