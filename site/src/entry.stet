// A parcel as it's typed, which may be half finished or mistaken.
import ./parcel { Carton, Edge, Parcel, Zone }
import ./units { Inches, Pounds, Side, Weight, plain }

part proofs/entry

pub table Field | label: Str | unit: Str {
  side_a        | "Side A"   | "in"
  side_b        | "Side B"   | "in"
  side_c        | "Side C"   | "in"
  weight        | "Weight"   | "lb"
}

pub const side_fields: List<Field> = [:side_a, :side_b, :side_c]

pub table Problem | advice: Str {
  blank           | "is needed."
  unreadable      | "has to be a number with up to two decimals, such as 12.25."
  out_of_range    | "has to be from 0.01 to 999."
}

// The zone is none if the entry came from a link that had lost it.
pub data Entry { a: Text, b: Text, c: Text, weight: Text, zone: Zone? = :midway }

pub fn Entry.get(self, field: Field) -> Text {
  match field {
    :side_a => @a
    :side_b => @b
    :side_c => @c
    :weight => @weight
  }
}

pub fn Entry.with_text(self, field: Field, text: Str) -> Entry {
  match field {
    :side_a => Entry { ..self, a: text }
    :side_b => Entry { ..self, b: text }
    :side_c => Entry { ..self, c: text }
    :weight => Entry { ..self, weight: text }
  }
}

pub fn Entry.parcel(self) -> Parcel? {
  // There's a parcel just when the form has no complaint, and it has the numbers that were typed.
  claim (result is not none)
    == (Field.all.all(field => @problem(field) is none) and @zone is not none)
  claim if result is some(parcel) {
    (read_side(@a), read_side(@b), read_side(@c)) is (some(a), some(b), some(c))
      and parcel.box.has_sides(a, b, c)
      and parcel.weight == read_weight(@weight)
      and parcel.zone == @zone
  }

  box = Carton(try read_side(@a), try read_side(@b), try read_side(@c))
  Parcel { box, weight: try read_weight(@weight), zone: try @zone }
}

// These two swaps, one after another, give all six orders.
pub proof fn typing_order_makes_no_difference(entry: Entry) {
  claim Entry { ..entry, a: entry.b, b: entry.a }.parcel() == entry.parcel()
  claim Entry { ..entry, b: entry.c, c: entry.b }.parcel() == entry.parcel()
}

pub fn Entry.problem(self, field: Field) -> Problem? {
  text = @get(field)
  is_valid = if field is :weight {
    read_weight(text) is not none
  } else {
    read_side(text) is not none
  }

  if is_valid { return none }
  if text.is_blank() { return :blank }
  if Inches.read(respelled(text)) is none { :unreadable } else { :out_of_range }
}

// Makes the cut in whichever field that edge was typed in, and leaves the others as they are.
pub fn Entry.trimmed(self, edge: Edge, cut: Inches) -> Entry? {
  require cut >= 0
  claim never panics

  // What's left in the form reads as the very parcel that the trim was priced for.
  claim if @parcel() is some(whole) and cut < whole.box.side(edge) {
    result is some(after) and after.parcel() == whole.trimmed(edge, cut)
  }

  claim if result is some(after) {
    any field in side_fields { after == @with_text(field, after.get(field)) }
  }

  side = (try @parcel()).box.side(edge)
  field = try side_fields.first_where(field => read_side(@get(field)) == side)
  proof if cut < side { side_reads_back(side - cut) }
  @with_text(field, plain(side - cut))
}

fn read_side(text: Str) -> Side? { Side.of(try Inches.read(respelled(text))) }
fn read_weight(text: Str) -> Weight? { Weight.of(try Pounds.read(respelled(text))) }

// Allows "12." on the way to "12.5", ".5", and the comma that some phones' keypads have in place
// of a point. "1,000" is left alone, so that it's refused and not taken for 1.
fn respelled(text: Str) -> Text {
  typed = text.trim()
  (whole, some(fraction)) = typed.cut(if typed.has(',') { ',' } else { '.' }) else return typed
  if fraction.size > 2 { return typed }
  if fraction.is_empty() { return whole }
  if whole.is_empty() { "0.{fraction}" } else { "{whole}.{fraction}" }
}
