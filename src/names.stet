// What people call a kitchen, a housemate or a food.
import unicode

pub type Name = Text where is_name(it), "must have 1 to 100 characters, and no control characters"

fn is_name(text: Str) -> Bool {
  not unicode.trim(text).is_empty()
    and text.char_count() <= 100
    and not text.chars.any(char => unicode.category(char) is :control)
}

expect Name.of("Zoë") is not none and Name.of("é".repeat(100)) is not none
expect Name.of(each("", "  ", "a\nb", "a".repeat(101))) is none
expect Name.of("a{Char(u8(each(0x7f..=0x9f)))}b") is none
