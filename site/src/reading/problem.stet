// Why some text can't be read. `from` and `to` are the byte offsets of the part that's at fault.
pub data Problem { message: Text, from: Size, to: Size, unknown_word: Text? = none }

// Why something that was asked for wasn't done.
pub data Refusal { message: Text }
