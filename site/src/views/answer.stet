import ../numbers/numerals { Digits }
import ../units/catalog { Catalog }
import ../units/quantity { Quantity }
import ../units/writing { Written }
import ../working/conversion { Conversion }
import ../working/notes

const digit_choices: List<Digits> = [2, 3, 4, 5, 6, 8, 10, 15]

pub view Answer(catalog: Catalog, conversion: Conversion, answer: Quantity, edit digits: Digits) {
  live written = writing.write_answer(catalog, answer, @digits)

  <header>
    <div>
      <p id="answer" role="status">
        is_exact = conversion.is_exact and not @written.is_rounded
        <span class="sign">"{sign(conversion.is_flipped(), is_exact)} "</span>
        <Pieces written={@written}/>
      </p>
      <p id="exactness" class="muted">{notes.exactness(catalog, conversion, @digits)}</p>
    </div>
    <label>
      "Digits"
      <select value={edit @digits}>
        for choice in digit_choices { <option value={choice}>"{choice}"</option> }
      </select>
    </label>
  </header>
}

// A flipped answer isn't equal to the quantity, but to its reciprocal.
table sign(is_flipped: Bool, is_exact: Bool) -> Str {
  false | true  => "="
  false | false => "≈"
  true  | true  => "Flipped ="
  true  | false => "Flipped ≈"
}

view Pieces(written: Written) {
  for position, piece in written.pieces key position {
    <strong>{piece.number}</strong>
    <span class="unit">
      if piece.unit == "°" { "° " } else { " {piece.unit} " }
    </span>
  }
}
