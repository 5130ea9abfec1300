import ../numbers/numerals { Digits }
import ../units/catalog { Catalog }
import ../units/quantity { Quantity }
import ../units/writing { Written }

const digit_choices: List<Digits> = [2, 3, 4, 5, 6, 8, 10, 15]

pub view Answer(catalog: Catalog, answer: Quantity, is_flipped: Bool, edit digits: Digits) {
  live written = writing.write(catalog, answer, digits: @digits)

  <header>
    <div>
      <p id="answer" role="status">
        // A flipped answer isn't equal to the quantity, so it gets an arrow.
        if is_flipped { <span class="sign">"⇅ "</span> }
        if @written.is_rounded {
          <span class="sign">"≈ "</span>
        } else if not is_flipped {
          <span class="sign">"= "</span>
        }
        <Pieces written={@written}/>
      </p>
    </div>
    <label>
      "Digits"
      <select value={edit @digits}>
        for choice in digit_choices { <option value={choice}>"{choice}"</option> }
      </select>
    </label>
  </header>
}

view Pieces(written: Written) {
  for position, piece in written.pieces key position {
    <strong>{piece.number}</strong>
    <span class="unit">
      if piece.unit == "°" { "° " } else { " {piece.unit} " }
    </span>
  }
}
