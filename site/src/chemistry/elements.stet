// The chemical elements, which are read from elements.txt when the page is built.
import ../numbers/fraction { Fraction, ten_to }

// The figures are kept as they're published, since a zero at the end is significant.
pub data Weight { figures: Text, grams: Fraction }

pub data Element { number: Int, symbol: Text, name: Text, weight: Weight? }

const source: [u8] = embed "elements.txt"

pub const all: List<Element> = read_all()

pub fn find(symbol: Str) -> Element? { all.first_where(element => element.symbol == symbol) }

fn read_all() -> List<Element> {
  var found = List<Element>()
  for line in source.utf8_lossy().lines() {
    if line.is_blank() or line.starts_with("#") { continue }
    for entry in line.split_text("; ") {
      words = entry.split_text(" ")
      found.push(Element {
        number: found.size + 1,
        symbol: words[0],
        name: words[1],
        weight: words.get(2).map(figures => read_weight(figures)),
      })
    }
  }

  found
}

fn read_weight(figures: Str) -> Weight {
  (whole, some(decimals)) = figures.cut('.') else panic("a weight has decimals")
  digits = (whole + decimals).to_int() else panic("a weight is a number")
  Weight { figures, grams: Fraction(digits).over(ten_to(decimals.size)) }
}
