// The secret that gets a player their seat back. Its text is private to this module, and nothing
// here gives it out, so code that holds a key can check it but can't put it in a message.
import sha256

pub type SeatKey { text: Text }

pub fn SeatKey.new(text: Str) -> SeatKey { SeatKey { text } }

pub fn SeatKey.matches(self, other: SeatKey) -> Bool {
  claim result == (@text == other.text)

  sha256.constant_time_eq(@text, other.text)
}

// Stands for a key in a lookup, whose timing could otherwise give away part of the key.
pub type KeyDigest { bytes: [u8; 32] }

pub fn SeatKey.digest(self) -> KeyDigest { KeyDigest { bytes: sha256.sha256(@text) } }
