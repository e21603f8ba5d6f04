// Six-digit stowage codes, and what their numbers mean on any ship.

pub type TwoDigits = Int where 0 <= it <= 99

pub data Code { bay: TwoDigits, row: TwoDigits, tier: TwoDigits }

// Tiers have even numbers, so the next one up or down is this far away.
pub const tier_step = 2

pub fn parse_two_digits(digits: [u8]) -> TwoDigits? {
  claim (result is not none) == (digits.size == 2 and digits.all(digit => digit.is_digit()))
  claim if result is some(number) { number == 10 * (Int(digits[0]) - 48) + Int(digits[1]) - 48 }

  [tens, ones] = digits else return none
  if not tens.is_digit() or not ones.is_digit() { return none }
  10 * Int(tens - '0') + Int(ones - '0')
}

pub fn Code.parse(digits: [u8]) -> Code? {
  claim (result is not none) == (digits.size == 6 and digits.all(digit => digit.is_digit()))
  claim if result is some(code) { code.digits()[..] == digits }

  if digits.size != 6 { return none }
  Code {
    bay: try parse_two_digits(digits[..2]),
    row: try parse_two_digits(digits[2..4]),
    tier: try parse_two_digits(digits[4..]),
  }
}

fn Code.digits(self) -> [u8; 6] {
  [
    tens_digit(@bay),
    ones_digit(@bay),
    tens_digit(@row),
    ones_digit(@row),
    tens_digit(@tier),
    ones_digit(@tier),
  ]
}

fn tens_digit(number: TwoDigits) -> u8 { '0' + u8(number / 10) }
fn ones_digit(number: TwoDigits) -> u8 { '0' + u8(number % 10) }

pub Code is Shown {
  fn text(self) -> Text {
    claim Code.parse(result) == self

    @digits().utf8_lossy()
  }
}

pub fn Code.is_long(self) -> Bool { @bay % 2 == 0 }

// The short bay that holds the box's forward end. Bays are numbered from the bow.
pub fn Code.fore_bay(self) -> Int {
  if @is_long() { @bay - 1 } else { @bay }
}

// The short bay that holds the box's after end.
pub fn Code.aft_bay(self) -> Int {
  if @is_long() { @bay + 1 } else { @bay }
}

pub type End = fore | aft

pub fn Code.bay_at(self, end: End) -> Int {
  claim fills(self, result)
  claim every bay: Int {
    if fills(self, bay) {
      if end == :fore { result <= bay } else { bay <= result }
    }
  }

  if end == :fore { @fore_bay() } else { @aft_bay() }
}

// A short box fills its own odd bay, and a long one the odd bays on both sides of its number.
pub spec fn fills(code: Code, bay: Int) -> Bool {
  if code.bay % 2 == 1 { bay == code.bay } else { bay == code.bay - 1 or bay == code.bay + 1 }
}

pub spec fn share_a_bay(a: Code, b: Code) -> Bool {
  fills(b, a.fore_bay()) or fills(b, a.aft_bay())
}

pub proof fn ends_are_the_bays_filled(code: Code, bay: Int) {
  claim fills(code, bay) == (bay == code.fore_bay() or bay == code.aft_bay())
}
