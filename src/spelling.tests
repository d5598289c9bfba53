// Tries every two spellings wherever the server compares what people have typed.
import unicode
import ./emissions { Unit }
import ./evidence { Seen }
import ./fixtures { audit_for, entry, seen, year }
import ./inventory { Activity, Entry, Inventory }
import ./widening

// Each row is one letter in a name or an activity, and each list in it is one letter in a unit.
const letters: List<List<List<Text>>> = [
  [["i", "I"], ["İ", "I\u{307}"], ["ı"], ["i\u{307}"]],
  [["í", "i\u{301}"], ["Í", "I\u{301}"], ["ı\u{301}"], ["İ\u{301}"]],
  [["ị", "i\u{323}"], ["İ\u{323}", "I\u{323}\u{307}"]],
  [["l", "L"]],
  [["e", "E"]],
  [["é", "e\u{301}"], ["É", "E\u{301}"]],
  [["ė", "e\u{307}"]],
  [["ệ", "e\u{323}\u{302}", "e\u{302}\u{323}", "ê\u{323}"]],
  [["s", "S"]],
  [["ş", "s\u{327}"], ["Ş", "S\u{327}"]],
  [["3"]],
  [["³"]],
  [[" "]],
  [["  "]],
  [["\u{a0}"]],
  [["\u{200b}"]],
  [[""]],
]

data Spelling { text: Text, in_names: Int, in_units: (Int, Int) }

fn spellings() -> List<Spelling> {
  var all = List<Spelling>()
  for row, letter in letters {
    for column, texts in letter {
      for text in texts {
        all.push(Spelling { text, in_names: row, in_units: (row, column) })
      }
    }
  }

  all
}

fn are_similar(one: Str, other: Str) -> Bool {
  inventory = Inventory.of([entry(1, Activity(one)), entry(1, Activity(other))])
  widening.extra_lines(inventory, 0, Set.of([0])) == [1]
}

fn units_agree(one: Str, other: Str) -> Bool {
  line = Inventory.of([Entry { ..entry(1), unit: Unit(one) }]).lines[0]
  evidence.assess(line, :seen(Seen { ..seen(1), unit: Unit(other) }), year())?.faults == []
}

test "two words are the same just when their letters are" (before: u8, after: u8) {
  all = spellings()
  (first, last) = (all[Int(before) % all.size].text, all[Int(after) % all.size].text)
  for one in all {
    for other in all {
      (word, padded) = ("k{first}{one.text}{last}t", " K{first}{other.text}{last}T\u{a0}")
      expect are_similar(word, padded) == (one.in_names == other.in_names)
      expect audit_for(word).shares_name_with(audit_for(padded)) == (one.in_names == other.in_names)
      expect units_agree(word, padded) == (one.in_units == other.in_units)
    }
  }
}

test "names that differ only in case, spaces around them or typing still have one key" (
  name: Text,
) {
  expect name_key(unicode.name_key(name)) == name_key(name)
  expect name_key(unicode.nfd(" {name} ")) == name_key(name)
}
