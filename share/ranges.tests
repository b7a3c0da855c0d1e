const delta = Grid { rows: 3, columns: 4 }

type Number = Int where 1 <= it <= 12

fn whole(numbers: List<Int>) -> Reading { Reading { numbers, problem: none } }

test "numbers and ranges are read in any order, and however they're spaced" {
  text = each("1-4, 9", "9,1-4", " 1 - 4 ,\u{A0}9, ", "1–4, 9", "3-4, 9-9, 1-3, 2,, 09")
  expect parse(text, delta) == whole([1, 2, 3, 4, 9])
  expect parse(each("", " ", ","), delta) == whole([])
}

test "an unknown number or a backward range is named" {
  expect parse(each("0", "0-3"), delta).problem == "This job has no square 0."
  expect parse(each("4, 13", "11-13", "13-11"), delta).problem == "This job has no square 13."
  expect parse("1-{Int.max_value()}", delta).problem is not none
  expect parse("6-5", delta).problem == "The range 6-5 is backward. Put the lower number first."
}

test "what can't be read is quoted, and the other parts are still given" {
  part = each("six", "-3", "3-", "-", "1-2-3", "1 2", "+4", "1.5", "1;2", "٣", "9".repeat(30))
  expect parse("7, {part}, 13, 8", delta) == Reading {
    numbers: [7, 8],
    problem: "Can't read “{part}”. Type numbers and ranges, such as 1-4, 9.",
  }
}

test "a text stands for just the numbers that are in one of its ranges" (
  pairs: List<(Number, Number)>,
) {
  reading = parse(pairs.map(((first, last)) => "{first}-{last}").join(","), delta)
  expect (reading.problem is none) == pairs.all(((first, last)) => first <= last)
  expect reading.numbers == [1, 2, 3, 4, 5, 6, 7, 8, 9, 10, 11, 12].filter(number => {
    pairs.any(((first, last)) => first <= number <= last)
  })
}

expect format([1, 2, 3, 4, 9, 11, 12], "–") == "1–4, 9, 11–12"

test "what's written reads back" (picked: Set<Number>) {
  var numbers = List<Int>()
  for number in picked { numbers.push(number) }
  numbers.sort()
  expect parse(format(numbers, each("-", "–")), delta) == whole(numbers)
}
