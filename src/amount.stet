// Reads money as the user writes it, in the rent roll or on the command line.
import ./building { Amount, Cents }

pub type Mistake = ambiguous | malformed | out_of_range

// What to say of an ambiguous amount, after the name of its column or option.
pub const advice = "has to be written without a thousands separator, and with at most two decimals"

pub fn read(text: Str) -> Cents {
  if is_ambiguous(text) { fail Mistake.ambiguous }
  amount = Amount.read(text) else fail Mistake.malformed
  Cents.of(amount.units) else fail Mistake.out_of_range
}

// 45.000 is forty-five to some people, and forty-five thousand to others.
fn is_ambiguous(text: Str) -> Bool {
  (_, some(ending)) = text.cut_last('.') else return false
  ending.size == 3 and ending.bytes.all(byte => byte.is_digit())
}

expect read(each("45.000", "1250.500", "1.005", ".000", "1.260.000", "-1.000")) fails :ambiguous
expect read(each("45,000", "1.0005", "$5", "")) fails :malformed
expect read(each("-1", "1000000000.01")) fails :out_of_range
expect read(each("45000", "45000.", "45000.0", "45000.0000", "4.5e4", "4.500E+04")) == 4_500_000
