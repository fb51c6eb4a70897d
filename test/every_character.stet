// Compares the plain form of each character of Unicode with what the five steps give.
import ../src/plain_form
import ./models/five_steps

fn main() -> u8 {
  for number in 0..0x11_0000 {
    character = Char.of(u32(number)) else continue

    // Two of them show which characters become hyphens.
    text = "{character}{character}"
    if plain_form.of(text) != five_steps.plain_form(text) {
      Log.line("U+{number.hex(4)} has the wrong plain form")
      return 1
    }
  }

  0
}
