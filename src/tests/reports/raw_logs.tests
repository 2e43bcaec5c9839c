// A raw log is compared with the same log, converted by a plain model.
import /src/bench { KnownClock, Problem }
import /src/conversion { Recipe, Small, spell }
import /src/rows
import /src/units
import ./helpers { compare_texts }

type Stored = word(u32) | small(Small) | halves(i32) | too_wide

fn Stored.in_halves(self) -> Int {
  match self {
    :word(word) => 2 * Int(word)
    :small(count) => 2 * count
    :halves(halves) => halves
    :too_wide => 2 * 4_294_967_296
  }
}

fn printed_or_problem(list: Str, fed: Str, stored: Str, known: KnownClock?) -> Text {
  outcome = compare_texts(list, fed, stored, known) catch Problem(problem) { return "{problem}" }
  outcome.printed()
}

// Each row has what the bench feeds in, and what's stored instead if there's a fault.
test "a raw log gets the report of its conversion, and each finding gives its own row" (
  recipes: [Recipe; 3],
  rows: [(Stored, Stored?); 10],
  is_estimated: Bool,
) {
  var plain_list = "channel,kind,tolerance,rate\n"
  var raw_list = "channel,kind,tolerance,rate,source,{conversion.columns}\n"
  var fed = "", raw = "", converted = ""
  stored = rows.map(((sound, faulty)) => (faulty else sound).in_halves())
  for at, halves in stored { raw.add("{at},{100 + at},W5,{spell(halves)}\n") }
  for name, recipe in recipes {
    plain_list.add("{name},{recipe.kind.name},0,1\n")
    raw_list.add("{name},{recipe.kind.name},0,1,W5,{recipe.cells()}\n")
    fed.add("0,-1,{name},0\n")
    for at, (sound, _) in rows {
      signal = recipe.convert(sound.in_halves())
      if not signal.is_empty() { fed.add("{at + 1},{at},{name},{signal}\n") }
      converted.add("{at},{100 + at},{name},{recipe.convert(stored[at])}\n")
    }
  }

  known: KnownClock? = if is_estimated {
    none
  } else {
    KnownClock { offset: 100 * units.second, drift: 0 }
  }

  var expected = List<Text>(), channel = 0
  for line in printed_or_problem(plain_list, fed, converted, known).lines() {
    expected.push(line)
    subject = line.words().get(1)?.trim_suffix(":").to_int() else continue
    if line.starts_with("#") { channel = subject }
    if not line.starts_with("  Sample ") { continue }
    count = recipes[channel].count(stored[subject]) else panic("an unusable sample is called wrong")
    aside: Text = if recipes[channel].bits is none { "" } else { " (count {spell(count)})" }
    expected.push("  Sample {subject} was stored in W5 as {spell(stored[subject])}{aside}.")
  }

  expect printed_or_problem(raw_list, fed, raw, known).trim_end() == expected.join("\n")
}
