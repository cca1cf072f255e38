// A table of common minerals that a new museum can start from.
import calls
import server/backend { Staff, Tx }
import ./reference { Color, Mineral, Outcome, Terms, Test }
import ./state { State }

export mutation load(_staff: Staff, edit db: State, edit tx: Tx) {
  if db.tests.size() > 0 or db.minerals.size() > 0 {
    fail calls.invalid("The sample can only be loaded while there are no minerals or tests.")
  }

  var tests = List<Test>()
  for line in test_lines.lines() { tests.push(read_test(tx.new_id(), line)) }
  for test in tests { db.tests.insert(test.id, test) }
  for line in mineral_lines.lines() {
    id = tx.new_id()
    db.minerals.insert(id, read_mineral(id, line, tests))
  }
}

// Each line has a test's name, its results, its method and any mark.
const test_lines: Str = embed "sample/tests.txt"

// Each line has a mineral's name, its formula, its color, and then a cell for each test.
const mineral_lines: Str = embed "sample/minerals.txt"

fn read_test(id: Str, line: Str) -> Test {
  [name, results, method, mark] = split(line, '|') else panic("a sample test has four parts")
  labels = split(results, '/')
  Test {
    id,
    terms: Terms { name, method, mark: if mark == "" { none } else { mark } },
    outcomes: List.filled_by(labels.size, i => Outcome { id: i + 1, label: labels[i] }),
  }
}

fn read_mineral(id: Str, line: Str, tests: [Test]) -> Mineral {
  parts = split(line, '|')
  color = Color.from_name(parts[2]) else panic("a sample mineral has a known color")
  var cells = Map<Text, List<Int>>()
  for i, test in tests {
    cell = parts[i + 3]
    if cell != "" {
      cells[test.id] = split(cell, '/').map(label => outcome_id(test, label))
    }
  }

  Mineral { id, name: parts[0], caption: parts[1], color, cells }
}

fn outcome_id(test: Test, label: Str) -> Int {
  test.outcomes.first_where(it => it.label == label)?.id else panic("a sample result is listed")
}

fn split(text: Str, separator: u8) -> List<Text> {
  text.bytes.split(separator).list().map(part => part.trim().utf8_lossy())
}
