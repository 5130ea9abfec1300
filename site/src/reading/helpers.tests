// Steps that the tests share, to write out what some text was read as.
import ../units/catalog { Catalog }
import ../units/quantity { Quantity }
import ../units/standard { standard_catalog }
import ../units/writing
import ./parser { read_quantity }
import ./problem { Problem }

// The part of the text that's marked when it's read that way, or "nothing".
pub fn blamed(read_text: fn(Catalog, Str) -> Quantity fails Problem, text: Str) -> Text {
  _ = read_text(standard_catalog, text) catch problem { return text[problem.from..problem.to] }
  "nothing"
}

// A field's quantity, as the slider would type it.
pub fn rewritten(text: Str) -> Text {
  writing.field_text(standard_catalog, read_quantity(standard_catalog, text))
}
