// The figures that are drawn for the tests that read a script back.

pub type Whole = Int where 0 <= it <= 999_999_999_999_999
pub type Small = Int where 0 <= it <= 999
pub type Cents = Int where 0 <= it <= 99
pub type Digit = Int where 0 <= it <= 9
pub type Leading = Int where 1 <= it <= 9

pub fn joined(digits: [Digit]) -> Text { digits.map(digit => "{digit}").join("") }

// Drawn numbers lean toward small ones, and this has something in most of its groups.
pub fn dense(groups: [Small]) -> Int {
  var value = 0
  for group in groups { value = value * 1000 + group }
  value
}
