// Lengths in metres. They are exact, however many digits a surveyor or an instrument wrote.
import big { Nat }

// `units` counts the last decimal place, so 12.50 is 1250 units with two places.
pub type Length { units: Nat, places: Size }

pub fn Length.zero() -> Length { Length { units: Nat.zero(), places: 0 } }

// Reads a distance such as "12", "12.50" or ".5". It has no sign and no exponent.
pub fn Length.read(word: [u8]) -> Length? {
  (whole, after_point) = (try word.utf8()).cut('.')
  fraction = after_point else ""
  digits = whole + fraction
  if not digits.bytes.all(byte => byte.is_digit()) { return none }
  Length { units: try Nat.parse_decimal(digits, max_digits: digits.size), places: fraction.size }
}

fn Length.units_at(self, places: Size) -> Nat {
  require places >= @places

  if places == @places { @units } else { @units.mul(Nat.from_u64(10).pow(places - @places)) }
}

// The sum has as many decimal places as the more precise of the two.
pub fn Length.plus(self, other: Length) -> Length {
  places = max(@places, other.places)
  Length { units: @units_at(places).add(other.units_at(places)), places }
}

pub Length is Shown {
  fn text(self) -> Text {
    digits = @units.decimal().pad_start(@places + 1, '0')
    point = digits.size - @places
    if @places == 0 { digits } else { "{digits[..point]}.{digits[point..]}" }
  }
}
