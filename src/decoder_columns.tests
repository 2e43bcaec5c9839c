import ./channels { refusal }

test "a scale or a bias has to be in range, and not on a state" {
  expect refusal("number", "scale", each("x", "1/2", "0", "4e-13", "1000000.000000000001", "-1e7"))
    == "the scale must be a number from -1e6 to 1e6 that isn't 0 to 12 decimal places"
  expect refusal("heading", "scale", each("1e6", "-1e6", "5e-13")) == "accepted"
  expect refusal("number", "bias", each("x", "2e12"))
    == "the bias must be a number from -1e12 to 1e12"
  expect refusal("state", "scale", "1") == "a state can't have a scale"
  expect refusal("state", "bias", "0") == "a state can't have a bias"
}

test "codes have to give each of their counts one name, on a state" {
  expect refusal("state", "codes", each("UP", "0", "=UP", "0.5=UP", "UP=0", "0=UP;", "1e19=UP"))
    == "the codes must be whole counts and their names, such as 0=UP;1=DOWN"
  expect refusal("state", "codes", each("1=UP;01=DOWN", "1=UP;1=UP"))
    == "count 1 is in the codes twice"
  expect refusal("state", "codes", "0= ;1=UP") == "count 0 has no name in the codes"
  expect refusal(each("number", "heading"), "codes", "0=UP") == "only a state can have codes"
}

test "bits, signed and invalid have to be well formed, and come with what they need" {
  expect refusal(
    "number",
    "bits",
    each("0", "33", "1-33", "-3", "3-", "1-2-3", "1;2", "1.5", "1 2"),
  ) == "the bits must be one bit, or a range such as 3-12, from 1 to 32"
  expect refusal("number", "bits", "12-3") == "the bits must run upward, as in 3-12"
  expect refusal("number", "bits", each("1", "32", "5-5", "1-32")) == "accepted"
  expect refusal("number", "bits,signed", each("1-4,true", ",Yes")) == "signed must be yes or no"
  expect refusal(each(Kind.all).name, "signed", "yes") == "a signed channel needs bits"
  expect refusal("number", "invalid", each("x", "1.5", "1-3", "1;", "1;;2", "1e19"))
    == "invalid must be whole counts, such as 4094;4095"
  expect refusal("state", "bits,codes", "1,") == "a state with bits needs codes"
  expect refusal("state", "invalid", "1") == "a state with invalid needs codes"
}

test "a count in invalid or codes has to be one that the bits can give" {
  (field, lowest, highest) = each(
    ("1-12,yes", -2048, 2047),
    ("3-12,no", 0, 1023),
    ("7,", 0, 1),
    ("32,yes", -1, 0),
    ("1-32,", 0, 4_294_967_295),
    ("1-32,yes", -2_147_483_648, 2_147_483_647),
  )
  columns = "bits,signed,invalid,codes"
  expect refusal("state", columns, "{field},{lowest};{highest},{lowest}=A;{highest}=B")
    == "accepted"

  count = each(lowest - 1, highest + 1, Int.min_value(), Int.max_value())
  (kind, cells, column) = each(
    ("number", "0;{count},", "invalid"),
    ("state", "{count};0,0=A", "invalid"),
    ("state", "0,0=A;{count}=B", "codes"),
  )
  expect refusal(kind, columns, "{field},{cells}")
    == "count {count} in {column} is outside the bits' range of {lowest} to {highest}"
}

test "without bits, any count may be listed" {
  count = each(Int.min_value(), -1, 4_294_967_296, Int.max_value())
  expect refusal("state", "signed,invalid,codes", "{each("", "no")},{count},{count}=A")
    == "accepted"
}

expect channels.parse("channel,kind,source,signed\ngear,state,W5,no\n")[0].decoder is none
