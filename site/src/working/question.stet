import ../units/quantity { Sense }

// What to type in the page's two fields, and what to choose for any doubtful degree in them.
pub data Question { quantity: Text, target: Text, sense: Sense? = none }
