import ./counts { Counts }
import ./field { Field }

pub fn field_of(text: Str) -> Field {
  var counts = Counts.new(0)
  Field.new(text, 0, edit counts)
}
