import ./helpers { holding, lamp }

const typed = Entry { side_a: "8", side_b: "22.2", side_c: "14", weight: "4.2" }
const packed = Entry { ..typed, goods_a: "5", goods_b: "20,2", goods_c: " 10.", padding: ".5" }

expect typed.parcel() == lamp
expect packed.parcel() == holding(lamp, 20.2, 10, 5, padding: 0.5)

test "numbers are read as people type them" {
  expect read_side(" 12 ") == 12 and read_side("12.") == 12
  expect read_side(".5") == 0.5 and read_side("12,25") == 12.25
  expect read_weight(" 4,2 ") == 4.2
  expect read_side("0.01") == 0.01 and read_weight("999") == 999
}

test "any side or weight is read exactly, however it's spelled" (side: Side) {
  (whole, hundredths) = (side.units / 100, side.units % 100)
  var fractions: List<Text> = [hundredths.zero_pad(2)]
  if hundredths % 10 == 0 { fractions.push("{hundredths / 10}") }
  if hundredths == 0 { fractions.push("") }
  for fraction in fractions {
    for text in ["{whole}.{fraction}", " {whole},{fraction} "] {
      expect read_side(text) == side and read_weight(text) == Pounds.units(side.units)
    }
  }
}

test "a mistake in any field is named, and gives no parcel" {
  field = each(Field.all.filter(it => it is not :padding))
  entry = if goods_fields.has(field) { packed } else { each(typed, packed) }
  mistakes: List<(Text, Problem)> = [
    ("", :blank), ("  ", :blank), (".", :unreadable), ("ten", :unreadable), ("1.125", :unreadable),
    ("1,000", :unreadable), ("1.2.3", :unreadable), ("0", :out_of_range), ("-4", :out_of_range),
    ("999.01", :out_of_range),
  ]

  expect entry.problem(field) is none
  for (text, problem) in mistakes {
    expect entry.with_text(field, text).problem(field) == problem
    expect entry.with_text(field, text).parcel() is none
  }
}

test "a side or the weight is advised of the same example and range" {
  field = each(Field.all.filter(it => it is not :padding))
  expect Problem.all.map(problem => field.advice(problem)) == [
    "{field.label} is needed.",
    "{field.label} has to be a number with up to two decimals, such as 12.25.",
    "{field.label} has to be from 0.01 to 999.",
  ]
}

test "the padding runs from 0 to 12, and isn't read while there are no goods" {
  expect read_padding("0") == 0 and read_padding("12") == 12
  mistakes: List<(Text, Text)> = [
    ("", "Padding is needed."),
    ("0.125", "Padding has to be a number with up to two decimals, such as 0.25."),
    ("-0.01", "Padding has to be from 0 to 12."),
    ("12.01", "Padding has to be from 0 to 12."),
  ]

  for (padding, advice) in mistakes {
    expect Entry { ..packed, padding }.problem(:padding).map(it => Field.padding.advice(it))
      == advice
    expect Entry { ..packed, padding }.parcel() is none
    expect Entry { ..typed, padding, goods_b: " " }.parcel() == lamp
  }
}

test "a trim changes the field that holds that side" {
  expect typed.trimmed(:length, 0.2) == Entry { ..typed, side_b: "22" }
  expect typed.trimmed(:height, 0.04) == Entry { ..typed, side_a: "7.96" }
}

test "a trim changes only one of two equal sides" {
  square = Entry { ..typed, side_a: "14" }
  expect square.trimmed(:height, 1) == Entry { ..square, side_a: "13" }
}

test "a side that's cut to be the shortest stays in its field, and the rest stay as they're spelled" {
  spelled = Entry { side_a: "8.", side_b: "22,2", side_c: " 14", weight: "4.20" }
  expect spelled.trimmed(:length, 21.7) == Entry { ..spelled, side_b: "0.5" }
}

test "a form that isn't finished can't be trimmed" (field: Field) {
  expect packed.with_text(field, "").trimmed(:length, 0.2) is none
}
