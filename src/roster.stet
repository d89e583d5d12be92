// The hosts that take part, as the user lists and sees them.
import ./host { Behavior }
import ./quorum { OwnerId }
import ./scenario { Machine }

pub data Roster {
  machines: List<Machine> = [],  // by host
  names: List<Text> = [],        // by host. Each is the owner's name and a number, as in ann-2.
  owner_names: List<Text> = [],  // by owner
}

pub table Problem | message: LogLine {
  no_colon        | "write a host as OWNER:KIND, such as ann:honest"
  bad_owner       | "an owner's name is made of the letters a to z and digits"
  unknown_kind    | "the kinds are honest, slow, faulty, cheat, colluder and quitter"
}

pub data InvalidHost { word: Text, problem: Problem }

// Reads a word such as ann:honest for each host.
pub fn Roster.parse(words: [Text]) -> Roster {
  var roster = Roster {}, owners = Map<Text, OwnerId>(), machine_counts = Map<Text, Int>()
  for word in words {
    (name, some(kind)) = word.cut(':') else fail InvalidHost { word, problem: :no_colon }
    if not is_owner_name(name) { fail InvalidHost { word, problem: :bad_owner } }
    behavior = Behavior.from_name(kind) else fail InvalidHost { word, problem: :unknown_kind }
    if not owners.has(name) { owners[name] = owners.size }
    machine_counts.increment(name)
    roster.machines.push(Machine { owner: owners[name], behavior })
    roster.names.push("{name}-{machine_counts[name]}")
  }

  roster.owner_names = owners.keys()
  roster
}

// A name has one spelling, so that Ann and ann can't pass for two owners.
fn is_owner_name(name: Str) -> Bool {
  not name.is_empty() and name.bytes.all(byte => byte is 'a'..='z' | '0'..='9')
}

test "hosts are numbered within their owner" {
  roster = Roster.parse(["ann:honest", "bob:slow", "ann:cheat"])
  expect roster.names == ["ann-1", "bob-1", "ann-2"]
  expect roster.owner_names == ["ann", "bob"]
  expect roster.machines.map(machine => Int(machine.owner)) == [0, 1, 0]
  expect roster.machines[2].behavior == :cheat
}

expect Roster.parse(["ann"]) fails InvalidHost { problem: :no_colon, .. }
expect Roster.parse(["Ann:honest"]) fails InvalidHost { problem: :bad_owner, .. }
expect Roster.parse([":honest"]) fails InvalidHost { problem: :bad_owner, .. }
expect Roster.parse(["ann:lazy"]) fails InvalidHost { problem: :unknown_kind, .. }
