// Writes a list of sample numbers briefly, as in "samples 3-5, 9".

// It stands for every number from the first to the last.
data Range { first: Int, last: Int } where first <= last

spec fn Range.numbers(self) -> [Int] { range_list(@first, @last + 1) }

spec fn Range.spelling(self) -> [u8] {
  if @first == @last { return signed_decimal(@first) }
  signed_decimal(@first) + "-" + signed_decimal(@last)
}

fn Range.text(self) -> Text {
  claim result == @spelling()

  if @first == @last { "{@first}" } else { "{@first}-{@last}" }
}

fn to_ranges(numbers: [Int]) -> List<Range> {
  // The ranges stand for just these numbers, in order, even if they repeat or wrap around.
  claim result.flat_map(range => range.numbers()) == numbers

  var ranges = List<Range>()
  for at, number in numbers {
    invariant ranges.flat_map(range => range.numbers()) == numbers[..at]

    if ranges.last() is some(range) and range.last.checked_add(1) == number {
      prove range_list(range.first, number + 1) == range.numbers() + [number]
      ranges[ranges.size - 1].last = number
    } else {
      ranges.push(Range { first: number, last: number })
    }
  }

  ranges
}

// Ranges after the first `max_ranges` are left out, apart from the last.
pub fn cite(numbers: [Int], max_ranges: Size? = none) -> Text {
  claim if max_ranges is none {
    result
      == (if numbers.size == 1 { "sample " } else { "samples " })
        + to_ranges(numbers).map(range => range.spelling()).join(", ")
  }

  ranges = to_ranges(numbers).map(range => range.text())
  if max_ranges is some(limit) and ranges.size > limit + 1 {
    return "samples {ranges[..limit].join(", ")}, …, {ranges[ranges.size - 1]} (the report lists all)"
  }

  "{if numbers.size == 1 { "sample" } else { "samples" }} {ranges.join(", ")}"
}

expect cite([7]) == "sample 7"
expect cite([3, 4, 5, 9, 65535, 0, 1]) == "samples 3-5, 9, 65535, 0-1"
expect cite([1, 3, 5, 7, 8], 2) == "samples 1, 3, …, 7-8 (the report lists all)"

test "a citation reads back as the numbers that it was given" (first: u8, rest: List<u8>) {
  numbers = ([first] + rest).map(number => Int(number % 8))
  var read_back = List<Int>()
  for word in cite(numbers).words().list()[1..] {
    (low, high) = word.trim_suffix(",").cut('-')
    for number in (try low.to_int())..=(try (high else low).to_int()) { read_back.push(number) }
  }

  expect read_back == numbers
}
