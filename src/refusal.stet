import printf

// Why a command was turned down, in words for the user. Nothing has changed.
pub data Refusal { message: Text }

pub fn Refusal.new(message: Str) -> Refusal {
  Refusal { message: printf.replace_control_chars(message) }
}
