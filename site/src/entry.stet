// A parcel as it's typed, which may be half finished or mistaken.
import ./goods { Goods }
import ./parcel { Carton, Edge, Parcel, Zone }
import ./units { Inches, Padding, Pounds, Side, Weight, plain }

part proofs/entry

// The caption is for above the field, where a heading already says whose side it is.
pub table Field | label: Str     | caption: Str | unit: Str {
  side_a        | "Side A"       | "Side A"     | "in"
  side_b        | "Side B"       | "Side B"     | "in"
  side_c        | "Side C"       | "Side C"     | "in"
  weight        | "Weight"       | "Weight"     | "lb"
  goods_a       | "Goods side A" | "Side A"     | "in"
  goods_b       | "Goods side B" | "Side B"     | "in"
  goods_c       | "Goods side C" | "Side C"     | "in"
  padding       | "Padding"      | "Padding"    | "in"
}

pub const side_fields: List<Field> = [:side_a, :side_b, :side_c]
pub const goods_fields: List<Field> = [:goods_a, :goods_b, :goods_c]

pub table Problem      | advice: Str {
  blank                | "is needed."
  unreadable           | "has to be a number with up to two decimals, such as 12.25."
  out_of_range         | "has to be from 0.01 to 999."
  unreadable_padding   | "has to be a number with up to two decimals, such as 0.25."
  padding_out_of_range | "has to be from 0 to 12."
}

pub const usual_padding = "1"

// The zone is none if the entry came from a link that had lost it.
pub data Entry {
  a: Text,
  b: Text,
  c: Text,
  weight: Text,
  zone: Zone? = :midway,
  goods_a: Text = "",
  goods_b: Text = "",
  goods_c: Text = "",
  padding: Text = usual_padding,
}

pub fn Entry.get(self, field: Field) -> Text {
  match field {
    :side_a => @a
    :side_b => @b
    :side_c => @c
    :weight => @weight
    :goods_a => @goods_a
    :goods_b => @goods_b
    :goods_c => @goods_c
    :padding => @padding
  }
}

pub fn Entry.with_text(self, field: Field, text: Str) -> Entry {
  match field {
    :side_a => Entry { ..self, a: text }
    :side_b => Entry { ..self, b: text }
    :side_c => Entry { ..self, c: text }
    :weight => Entry { ..self, weight: text }
    :goods_a => Entry { ..self, goods_a: text }
    :goods_b => Entry { ..self, goods_b: text }
    :goods_c => Entry { ..self, goods_c: text }
    :padding => Entry { ..self, padding: text }
  }
}

pub fn Entry.parcel(self) -> Parcel? {
  // There's a parcel just when the form has no complaint, and it has the numbers that were typed.
  claim (result is not none)
    == (Field.all.all(field => @problem(field) is none) and @zone is not none)
  claim if result is some(parcel) {
    (read_side(@a), read_side(@b), read_side(@c)) is (some(a), some(b), some(c))
      and parcel.box.has_sides(a, b, c)
      and parcel.weight == read_weight(@weight)
      and parcel.zone == @zone
  }

  // Goods that were typed are never left out.
  claim if result is some(parcel) {
    if parcel.goods is some(goods) {
      (read_side(@goods_a), read_side(@goods_b), read_side(@goods_c)) is (some(a), some(b), some(c))
        and goods.size.has_sides(a, b, c)
        and goods.padding == read_padding(@padding)
    } else {
      @goods_a.is_blank() and @goods_b.is_blank() and @goods_c.is_blank()
    }
  }

  var parcel = Parcel { box: try @box(), weight: try read_weight(@weight), zone: try @zone }
  if @has_goods() {
    size = try read_sides(@goods_a, @goods_b, @goods_c)
    parcel.goods = Goods { size, padding: try read_padding(@padding) }
  }

  parcel
}

pub fn Entry.box(self) -> Carton? { read_sides(@a, @b, @c) }

pub fn Entry.has_goods(self) -> Bool {
  not (@goods_a.is_blank() and @goods_b.is_blank() and @goods_c.is_blank())
}

// Two swaps, one after another, give all six orders.
pub proof fn typing_order_makes_no_difference(entry: Entry) {
  claim Entry { ..entry, a: entry.b, b: entry.a }.parcel() == entry.parcel()
  claim Entry { ..entry, b: entry.c, c: entry.b }.parcel() == entry.parcel()
  claim Entry { ..entry, goods_a: entry.goods_b, goods_b: entry.goods_a }.parcel() == entry.parcel()
  claim Entry { ..entry, goods_b: entry.goods_c, goods_c: entry.goods_b }.parcel() == entry.parcel()
}

pub fn Entry.problem(self, field: Field) -> Problem? {
  text = @get(field)
  is_valid = match field {
    :side_a | :side_b | :side_c => read_side(text) is not none
    :weight => read_weight(text) is not none
    :goods_a | :goods_b | :goods_c => not @has_goods() or read_side(text) is not none
    :padding => not @has_goods() or read_padding(text) is not none
  }

  if is_valid { return none }
  if text.is_blank() { return :blank }
  match (field, Inches.read(respelled(text))) {
    (:padding, none) => :unreadable_padding
    (:padding, some(_)) => :padding_out_of_range
    (_, none) => :unreadable
    (_, some(_)) => :out_of_range
  }
}

// Makes the cut in whichever field that edge was typed in, and leaves the others as they are.
pub fn Entry.trimmed(self, edge: Edge, cut: Inches) -> Entry? {
  require cut >= 0
  claim never panics

  // What's left in the form reads as the very parcel that the trim was priced for.
  claim if @parcel() is some(whole) and cut < whole.box.side(edge) {
    result is some(after) and after.parcel() == whole.trimmed(edge, cut)
  }

  claim if result is some(after) {
    any field in side_fields { after == @with_text(field, after.get(field)) }
  }

  side = (try @parcel()).box.side(edge)
  field = try side_fields.first_where(field => read_side(@get(field)) == side)
  proof if cut < side { side_reads_back(side - cut) }
  @with_text(field, plain(side - cut))
}

pub fn Entry.with_box(self, box: Carton) -> Entry {
  claim result == Entry { ..self, a: result.a, b: result.b, c: result.c }
  claim if @parcel() is some(parcel) { result.parcel() == Parcel { ..parcel, box } }

  proof side_reads_back(box.length)
  proof side_reads_back(box.width)
  proof side_reads_back(box.height)
  Entry { ..self, a: plain(box.length), b: plain(box.width), c: plain(box.height) }
}

fn read_sides(a: Str, b: Str, c: Str) -> Carton? {
  Carton(try read_side(a), try read_side(b), try read_side(c))
}

fn read_side(text: Str) -> Side? { Side.of(try Inches.read(respelled(text))) }
fn read_weight(text: Str) -> Weight? { Weight.of(try Pounds.read(respelled(text))) }
fn read_padding(text: Str) -> Padding? { Padding.of(try Inches.read(respelled(text))) }

// Allows "12." on the way to "12.5", ".5", and the comma that some phones' keypads have in place
// of a point. "1,000" is left alone, so that it's refused and not taken for 1.
fn respelled(text: Str) -> Text {
  typed = text.trim()
  (whole, some(fraction)) = typed.cut(if typed.has(',') { ',' } else { '.' }) else return typed
  if fraction.size > 2 { return typed }
  if fraction.is_empty() { return whole }
  if whole.is_empty() { "0.{fraction}" } else { "{whole}.{fraction}" }
}
