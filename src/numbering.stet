// Names the batches 1, 2, 3 and so on.

// A batch's name. It stays in digits, since anyone may have planted one that no Int can hold.
pub type Number = Text where is_number(it)

pub fn is_number(name: Str) -> Bool {
  not name.is_empty() and not name.starts_with("0") and name.bytes.all(byte => byte.is_digit())
}

// Returns the names that are numbers, with the highest first.
pub fn among(names: [Text]) -> List<Number> {
  numbers = names.filter_map(name => Number.of(name))
  numbers.sorted_by(number => (number.size, number[..])).reversed()
}

pub fn after(highest: Number?) -> Number {
  digits = highest else return "1"
  at = digits.bytes.find_last_where(digit => digit != '9') else return "1" + "0".repeat(digits.size)
  "{digits[..at]}{Char(digits[at] + 1)}" + "0".repeat(digits.size - at - 1)
}

test "each number is followed by the next" (number: u32) {
  expect after(Number.of("{number}")) == "{Int(number) + 1}"
}
