import ./helpers { equipment, readings }

fn statement(serial: Int, section: Section) -> Statement {
  Statement { id: Id { shift: 1, serial }, section, words: "the same words" }
}

// Returns every list of up to `count` different numbers that are below it.
fn orders(count: Int) -> List<List<Int>> {
  var found: List<List<Int>> = [[]], at = 0
  while at < found.size {
    start = copy found[at]
    for next in 0..count {
      if not start.has(next) { found.push(start + [next]) }
    }

    at += 1
  }

  found
}

// Paragraphs 0 to 4 were in that order, and 5 is new. This tries every order of every choice of
// them, both with all in one section and with the odd ones in another.
test "the paragraphs that are listed as reordered explain the new order, and each really moved" {
  odd_section = each(equipment, readings)
  all = List.filled_by(6, at => statement(at, if at % 2 == 0 { equipment } else { odd_section }))
  for order in orders(6) {
    found = between(all[..5], order.map(at => all[at]), [])
    moved =
      found.filter(change => change is :reordered(_)).map(change => change.statement().id.serial)
    expect Set.of(moved).size == moved.size
    var swapped = Set<Int>()
    for position, first in order {
      for second in order[position + 1..] {
        if second < first < 5 and all[first].section == all[second].section {
          expect moved.has(first) or moved.has(second)
          swapped.extend([first, second])
        }
      }
    }

    expect moved.all(at => swapped.has(at))
  }
}
