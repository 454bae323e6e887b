// The hash in a repair's id and in a preview's token.
import codec
import sha256

// The first 64 bits of the text's SHA-256, in hex.
pub fn of(text: Str) -> Text { codec.hex(sha256.sha256(text)[..8]) }
