// A link's address, in a form that can't break out of the escape sequence that carries it.

// Every span in a link holds its address, so the text is shared. Copying it then costs nothing, and
// nor does comparing it with a copy.
pub type Address { shared_text: Frozen<Text> }
  claim not @text().is_empty() and every byte in @text().bytes { '!' <= byte <= '~' }

pub fn Address.text(self) -> Str { @shared_text.value }

// Angle brackets enclose an address where it's shown as text.
const kept = ascii_set_where(c => c is '!'..='~' and c != '<' and c != '>')

pub spec fn encoded(url: Str) -> [u8] { url.bytes.percent_encoded(kept, false) }

// Percent-encodes spaces, control characters and everything outside ASCII. Returns none for an
// empty URL, which a terminal would take for the end of a link.
pub fn Address.of(url: Str) -> Address? {
  claim (result is none) == url.is_empty()
  claim if result is some(address) { address.text() == encoded(url) }

  if url.is_empty() { return none }
  Address { shared_text: Frozen.of(url.percent_encode(kept)) }
}

// Keeps one copy of each address that it's given.
pub type Addresses { by_text: Map<Text, Address> }
  claim every text, address in @by_text { address.text() == text }

pub fn Addresses.new() -> Addresses { Addresses { by_text: Map() } }

pub fn Addresses.share(edit self, address: Address) -> Address {
  claim result.text() == address.text()

  @by_text.get_or_insert(address.text(), address)
}
