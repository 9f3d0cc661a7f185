// A player is known by their name, which is one word in any script.
pub const max_name_size = 32

pub type Name = Text where is_name(it)

fn is_name(text: Str) -> Bool {
  1 <= text.size <= max_name_size
    and text.chars.all(c => not c.is_space() and not c.is_unsafe_to_print())
}
