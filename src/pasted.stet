// Codes as they're pasted from chat: in any case, and with spaces and dashes anywhere.

// Returns the code in capitals, without its spaces and dashes. Every other character stays, for the
// decoder to refuse.
pub fn tidy(pasted: Str) -> Text {
  kept = pasted.bytes.filter(byte => byte is not (' ' | '-'))
  kept.upper_ascii().into_text() else panic("only ASCII was changed")
}
