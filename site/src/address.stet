// The page's address holds the form, so that it outlasts a reload and can be sent to someone.
import router
import web
import ./entry { Entry, Field, goods_fields, usual_padding }
import ./parcel { Zone }

// Links that people have kept rely on these names.
table name_of(field: Field) -> Str {
  :side_a  => "a"
  :side_b  => "b"
  :side_c  => "c"
  :weight  => "lb"
  :goods_a => "ga"
  :goods_b => "gb"
  :goods_c => "gc"
  :padding => "pad"
}

const zone_name = "zone"

const blank_entry = Entry { side_a: "", side_b: "", side_c: "", weight: "" }

// Returns none if the address has nothing about a parcel. Whatever a link has lost is left blank,
// so that the form asks for it.
pub fn read_entry() -> Entry? {
  zone = router.query(zone_name)
  if zone is none and Field.all.all(field => read_field(field) is none) { return none }

  var linked = Entry { ..blank_entry, zone: Zone.from_name(zone else "") }
  for field in Field.all { linked = linked.with_text(field, read_field(field) else "") }

  // A link with no goods had no padding to lose.
  if not linked.has_goods() and read_field(:padding) is none { linked.padding = usual_padding }
  linked
}

fn read_field(field: Field) -> Text? { router.query(name_of(field)) }

pub fn write_entry(entry: Entry) {
  // An empty "What's inside" is left out.
  has_inside = entry.has_goods() or entry.padding != usual_padding
  var link: Href = "?"
  for field in Field.all {
    is_inside = goods_fields.has(field) or field is :padding
    if has_inside or not is_inside {
      link = web.with_query_param(link, name_of(field), entry.get(field))
    }
  }

  // The zone stays last, so that a link that's cut short can't be priced without its goods.
  router.replace(web.with_query_param(link, zone_name, entry.zone?.name else ""))
}
