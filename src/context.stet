// The text on one side of a match. It's held in place, so that keeping it allocates nothing.
import ./dashes

pub const most_bytes = 48

pub type Context { bytes: [u8; most_bytes], size: Size } where size <= most_bytes

pub inline fn before(text: [u8], at: Size) -> Context { copy_of(text[..at].last_items(most_bytes)) }

pub inline fn after(text: [u8], at: Size) -> Context { copy_of(text[at..].first_items(most_bytes)) }

inline fn copy_of(text: [u8]) -> Context {
  var bytes = [u8(0); most_bytes]
  bytes[..text.size].copy_from(text)
  Context { bytes, size: text.size }
}

pub inline fn Context.text(self) -> [u8] { @bytes[..@size] }

// Returns it with its dashes as they were scanned.
pub inline fn Context.as_scanned(self) -> Context {
  var restored = self
  dashes.restore(edit restored.bytes)
  restored
}
