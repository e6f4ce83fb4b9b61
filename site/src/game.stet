// The state of the game, and the ways to change it.
import ./rules/paper { Format }
import ./rules/puzzle { deal }
import ./rules/sheet { Sheet }

pub var format = Format.quarto
pub live sheet = Sheet(deal(@format, 1))

pub fn choose_format(chosen: Format) { @format = chosen }
