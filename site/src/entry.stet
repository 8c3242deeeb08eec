// A parcel as it's typed, which may be half finished or mistaken.
import ./goods { Goods }
import ./parcel { Carton, Edge, Parcel, Zone }
import ./units { Inches, Padding, Pounds, Side, Weight, plain }

part proofs/entry

// The kinds of number that the form asks for. The example and the range are for its advice.
pub table Quantity | unit: Str | example: Str | range: Str {
  side             | "in"      | "12.25"      | "0.01 to 999"
  weight           | "lb"      | "12.25"      | "0.01 to 999"
  padding          | "in"      | "0.25"       | "0 to 12"
}

// The caption is for above the field, where a heading already says whose side it is.
pub table Field | label: Str     | caption: Str | quantity: Quantity {
  side_a        | "Side A"       | "Side A"     | :side
  side_b        | "Side B"       | "Side B"     | :side
  side_c        | "Side C"       | "Side C"     | :side
  weight        | "Weight"       | "Weight"     | :weight
  goods_a       | "Goods side A" | "Side A"     | :side
  goods_b       | "Goods side B" | "Side B"     | :side
  goods_c       | "Goods side C" | "Side C"     | :side
  padding       | "Padding"      | "Padding"    | :padding
}

pub const side_fields: List<Field> = [:side_a, :side_b, :side_c]
pub const goods_fields: List<Field> = [:goods_a, :goods_b, :goods_c]

pub type Problem = blank | unreadable | out_of_range

pub fn Field.advice(self, problem: Problem) -> Text {
  match problem {
    :blank => "{@label} is needed."
    :unreadable =>
      "{@label} has to be a number with up to two decimals, such as {@quantity.example}."
    :out_of_range => "{@label} has to be from {@quantity.range}."
  }
}

pub const usual_padding = "1"

// The zone is none if the entry came from a link that had lost it.
pub data Entry {
  side_a: Text,
  side_b: Text,
  side_c: Text,
  weight: Text,
  zone: Zone? = :midway,
  goods_a: Text = "",
  goods_b: Text = "",
  goods_c: Text = "",
  padding: Text = usual_padding,
}

pub fn Entry.get(self, field: Field) -> Text {
  match field {
    :side_a => @side_a
    :side_b => @side_b
    :side_c => @side_c
    :weight => @weight
    :goods_a => @goods_a
    :goods_b => @goods_b
    :goods_c => @goods_c
    :padding => @padding
  }
}

pub fn Entry.with_text(self, field: Field, text: Str) -> Entry {
  match field {
    :side_a => Entry { ..self, side_a: text }
    :side_b => Entry { ..self, side_b: text }
    :side_c => Entry { ..self, side_c: text }
    :weight => Entry { ..self, weight: text }
    :goods_a => Entry { ..self, goods_a: text }
    :goods_b => Entry { ..self, goods_b: text }
    :goods_c => Entry { ..self, goods_c: text }
    :padding => Entry { ..self, padding: text }
  }
}

pub fn Entry.parcel(self) -> Parcel? {
  // There's a parcel just when the form has no complaint, and it has the numbers that were typed.
  claim (result is not none)
    == (Field.all.all(field => @problem(field) is none) and @zone is not none)
  claim if result is some(parcel) {
    (read_side(@side_a), read_side(@side_b), read_side(@side_c)) is (some(a), some(b), some(c))
      and parcel.box.has_sides(a, b, c)
      and parcel.weight == read_weight(@weight)
      and parcel.zone == @zone
  }

  // Goods that were typed are never left out.
  claim if result is some(parcel) {
    if parcel.goods is some(goods) {
      (read_side(@goods_a), read_side(@goods_b), read_side(@goods_c)) is (some(a), some(b), some(c))
        and goods.size.has_sides(a, b, c)
        and goods.padding == read_padding(@padding)
    } else {
      @goods_a.is_blank() and @goods_b.is_blank() and @goods_c.is_blank()
    }
  }

  var parcel = Parcel { box: try @box(), weight: try read_weight(@weight), zone: try @zone }
  if @has_goods() {
    size = try read_sides(@goods_a, @goods_b, @goods_c)
    parcel.goods = Goods { size, padding: try read_padding(@padding) }
  }

  parcel
}

pub fn Entry.box(self) -> Carton? { read_sides(@side_a, @side_b, @side_c) }

pub fn Entry.has_goods(self) -> Bool {
  not (@goods_a.is_blank() and @goods_b.is_blank() and @goods_c.is_blank())
}

// Two swaps, one after another, give all six orders.
pub proof fn typing_order_makes_no_difference(entry: Entry) {
  claim Entry { ..entry, side_a: entry.side_b, side_b: entry.side_a }.parcel() == entry.parcel()
  claim Entry { ..entry, side_b: entry.side_c, side_c: entry.side_b }.parcel() == entry.parcel()
  claim Entry { ..entry, goods_a: entry.goods_b, goods_b: entry.goods_a }.parcel() == entry.parcel()
  claim Entry { ..entry, goods_b: entry.goods_c, goods_c: entry.goods_b }.parcel() == entry.parcel()
}

pub fn Entry.problem(self, field: Field) -> Problem? {
  text = @get(field)
  is_valid = match field {
    :side_a | :side_b | :side_c => read_side(text) is not none
    :weight => read_weight(text) is not none
    :goods_a | :goods_b | :goods_c => not @has_goods() or read_side(text) is not none
    :padding => not @has_goods() or read_padding(text) is not none
  }

  if is_valid { return none }
  if text.is_blank() { return :blank }
  if Inches.read(respelled(text)) is none { :unreadable } else { :out_of_range }
}

// Makes the cut in whichever field that edge was typed in, and leaves the others as they are.
pub fn Entry.trimmed(self, edge: Edge, cut: Inches) -> Entry? {
  require cut >= 0
  claim never panics

  // What's left in the form reads as the very parcel that the trim was priced for.
  claim if @parcel() is some(whole) and cut < whole.box.side(edge) {
    result is some(after) and after.parcel() == whole.trimmed(edge, cut)
  }

  claim if result is some(after) {
    any field in side_fields { after == @with_text(field, after.get(field)) }
  }

  side = (try @parcel()).box.side(edge)
  field = try side_fields.first_where(field => read_side(@get(field)) == side)
  proof if cut < side { side_reads_back(side - cut) }
  @with_text(field, plain(side - cut))
}

pub fn Entry.with_box(self, box: Carton) -> Entry {
  claim result
    == Entry { ..self, side_a: result.side_a, side_b: result.side_b, side_c: result.side_c }
  claim if @parcel() is some(parcel) { result.parcel() == Parcel { ..parcel, box } }

  proof side_reads_back(box.length)
  proof side_reads_back(box.width)
  proof side_reads_back(box.height)
  Entry { ..self, side_a: plain(box.length), side_b: plain(box.width), side_c: plain(box.height) }
}

fn read_sides(a: Str, b: Str, c: Str) -> Carton? {
  Carton(try read_side(a), try read_side(b), try read_side(c))
}

fn read_side(text: Str) -> Side? { Side.of(try Inches.read(respelled(text))) }
fn read_weight(text: Str) -> Weight? { Weight.of(try Pounds.read(respelled(text))) }
fn read_padding(text: Str) -> Padding? { Padding.of(try Inches.read(respelled(text))) }

// Allows "12." on the way to "12.5", ".5", and the comma that some phones' keypads have in place
// of a point. "1,000" is left alone, so that it's refused and not taken for 1.
fn respelled(text: Str) -> Text {
  typed = text.trim()
  (whole, some(fraction)) = typed.cut(if typed.has(',') { ',' } else { '.' }) else return typed
  if fraction.size > 2 { return typed }
  if fraction.is_empty() { return whole }
  if whole.is_empty() { "0.{fraction}" } else { "{whole}.{fraction}" }
}
