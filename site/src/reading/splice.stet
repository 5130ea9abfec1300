// Edits a field's text for a question that the page offers, and leaves the rest as it was typed.

// What to put in place of some bytes of the text.
pub data Splice { from: Size, to: Size, text: Text }

// The splices are in order, and don't overlap.
pub fn spliced(text: Str, splices: [Splice]) -> Text {
  var start = "", done = 0
  for splice in splices {
    start += text[done..splice.from] + splice.text
    done = splice.to
  }

  start + text[done..]
}

expect spliced("2 C/g  Mg", [
  Splice { from: 2, to: 2, text: "°" },
  Splice { from: 5, to: 7, text: " of " },
]) == "2 °C/g of Mg"
