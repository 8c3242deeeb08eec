// A trim passes through the text of a field. This proves that nothing is lost on the way.
part of entry

proof fn side_reads_back(side: Side) {
  claim read_side(plain(side)) == side

  plain_needs_no_respelling(side)

  // A side is written with no decimals, one or two. Stet already knows that two read back.
  spec (whole, hundredths) = (side.units / 100, side.units % 100)
  if hundredths == 0 {
    prove plain(side) == "{whole}"
    whole_reads_back(whole)
  } else {
    if hundredths % 10 == 0 {
      prove plain(side) == "{whole}.{hundredths / 10}"
      tenths_read_back(whole, hundredths / 10)
    } else {
      prove plain(side) == side.text()
    }
  }
}

proof fn plain_needs_no_respelling(side: Side) { claim respelled(plain(side)) == plain(side) }

proof fn whole_reads_back(whole: Int) {
  require 1 <= whole <= 999
  claim Inches.read("{whole}") == Inches.units(whole * 100)
}

proof fn tenths_read_back(whole: Int, tenths: Int) {
  require 0 <= whole <= 999, 1 <= tenths <= 9

  spec text = "{whole}.{tenths}"
  spec reads_back = Inches.read(text) == Inches.units(whole * 100 + tenths * 10)
  claim reads_back

  // The text is spelled out, for each number of digits before the point.
  spec ending = ['0' + whole % 10, '.', '0' + tenths]
  if whole < 10 {
    prove text.bytes == ending
    prove reads_back
  }

  if 10 <= whole < 100 {
    prove text.bytes == ['0' + whole / 10] + ending
    prove reads_back
  }

  if 100 <= whole {
    prove text.bytes == ['0' + whole / 100, '0' + whole / 10 % 10] + ending
  }
}
