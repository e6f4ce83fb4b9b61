// How a sheet is named: by its size and its number.
import ./paper { Format }

// Which puzzle a sheet is.
pub data SheetId { format: Format, number: u32 }

// The sheets of each size are numbered from 1 to this.
pub const last_number = 999_999

// The sheet's number that a player has entered, if it's one.
pub fn read_number(entered: Str) -> u32? {
  claim every number: u32 {
    (result == number)
      == (entered.trim().parse_digits(10) == Int(number) and 1 <= number <= 999_999)
  }

  number = try entered.trim().parse_digits(10)
  if 1 <= number <= last_number { u32(number) } else { none }
}
