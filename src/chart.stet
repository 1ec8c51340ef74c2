// Small charts that fit in a table's cell.

// Maps the amounts from `low` to `high` onto `width` characters.
pub data Scale { low: Int, high: Int, width: Int } where low <= high, width >= 1

fn Scale.position(self, amount: Int) -> Int {
  require @low <= amount <= @high

  if @low == @high { return 0 }
  (amount - @low).mul_div(@width - 1, @high - @low, :half_up) else panic("it's under the width")
}

// Draws a line from `low` to `high` with a dot at `typical`, across an axis at 0.
pub fn Scale.range(self, low: Int, typical: Int, high: Int) -> Text {
  var marks = List.filled(@width, " ")
  for i in @position(low)..=@position(high) { marks[i] = "─" }
  zero = @position(0)
  marks[zero] = if marks[zero] == " " { "│" } else { "┼" }
  marks[@position(typical)] = "●"
  marks.join("").trim_end()
}

pub fn Scale.bar(self, amount: Int) -> Text { "█".repeat(@position(amount)) }

expect [0, 4, 8].map(amount => Scale { low: 0, high: 8, width: 5 }.bar(amount))
  == ["", "██", "████"]

expect Scale { low: -3, high: 6, width: 10 }.range(2, 4, 5) == "   │ ──●─"
expect Scale { low: -3, high: 6, width: 10 }.range(-3, 2, 6) == "───┼─●────"
expect Scale { low: 0, high: 0, width: 10 }.range(0, 0, 0) == "●"
