fn short_forms_of(id: Str) -> List<Text> { short_forms(words_of(id)).map(form => form.join(" ")) }

test short_forms_of {
  "INV-26-43-A" => ["26 43 a", "inv 26 43", "26 43"]
  "DE/INV1043б" => ["1043 б", "de inv 1043"]
  "INV-26-X-43" => ["26 x 43"]
  "26-43-A"     => ["26 43"]
  "26-43-AB"    => []
  "26-43-A-B"   => []
  "26-43-1"     => []
  "INV-1043"    => []
  "1043-A"      => []
  "INV-A"       => []
  "---"         => []
}
