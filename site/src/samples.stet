// Parcels to try, each of which shows a different reason for a price.
import ./entry { Entry }

pub table Sample | label: Str   | side_a: Str | side_b: Str | side_c: Str | weight: Str {
  lamp           | "Desk lamp"  | "22.2"      | "14"        | "8"         | "4.2"
  duvet          | "Duvet"      | "20"        | "16"        | "10.5"      | "5"
  kettlebell     | "Kettlebell" | "10"        | "8"         | "8"         | "35"
  skis           | "Skis"       | "61"        | "9"         | "6"         | "12"
  bicycle        | "Bicycle"    | "54"        | "9"         | "30"        | "34"
  surfboard      | "Surfboard"  | "109.5"     | "22"        | "5"         | "24"
}

pub fn Sample.entry(self) -> Entry {
  Entry { side_a: @side_a, side_b: @side_b, side_c: @side_c, weight: @weight }
}
