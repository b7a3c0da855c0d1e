// A choice of squares as people type it and read it, such as "1-4, 9".
import unicode
import ./grid { Grid }

// `numbers` has those of every part that could be read, in order and once each. `problem` says
// what's wrong with the first part that couldn't.
pub data Reading { numbers: List<Int>, problem: Text? }

type BadPart { problem: Text }

pub fn parse(text: Str, grid: Grid) -> Reading {
  // By number, the end of the longest range that starts there. Marking each range's squares would
  // be slow for a text that repeats a long one.
  var ends = List.filled(grid.square_count() + 1, 0), problem: Text? = none
  for spaced in text.split(',') {
    part = unicode.trim(spaced)
    if part.is_empty() { continue }
    (first, last) = parse_range(part, grid) catch bad {
      if problem is none { problem = bad.problem }
      continue
    }

    ends[first] = max(ends[first], last)
  }

  var numbers = List<Int>(), reach = 0
  for number in 1..ends.size {
    reach = max(reach, ends[number])
    if number <= reach { numbers.push(number) }
  }

  Reading { numbers, problem }
}

// The history writes ranges with an en dash, and someone may paste one from there.
fn parse_range(part: Str, grid: Grid) -> (Int, Int) {
  plain = part.replace("–", "-")
  (from, to) = plain.cut('-')
  (some(first), some(last)) = (parse_number(from), parse_number(to else from))
    else fail BadPart { problem: "Can't read “{part}”. Type numbers and ranges, such as 1-4, 9." }

  for number in [first, last] {
    if grid.spot_of(number) is none { fail BadPart { problem: "This job has no square {number}." } }
  }

  if first > last {
    fail BadPart { problem: "The range {first}-{last} is backward. Put the lower number first." }
  }

  (first, last)
}

fn parse_number(text: Str) -> Int? { unicode.trim(text).parse_digits(10) }

// The numbers have to be in order, and once each.
pub fn format(numbers: [Int], dash: Str) -> Text {
  var runs = List<(Int, Int)>()
  for number in numbers {
    if runs.last()?.1 == number - 1 {
      runs[runs.size - 1].1 = number
    } else {
      runs.push((number, number))
    }
  }

  runs
    .map(((first, last)) => if first == last { "{first}" } else { "{first}{dash}{last}" })
    .join(", ")
}
