// Turns chunks of bytes into blocks of text, wherever the chunks were cut.

import ./encodings { Decoded, Encoding, can_start_char, max_char_size }
import ./errors { Problem }
import ./plain/decoding { Characters, decode_document, decodings_join, detect, first_char }

// Text is decoded a block at a time, so that a huge chunk isn't held twice.
const block_size = 64 * 1024

// First bytes that give the encoding away, and how many of them aren't part of the text.
data Mark { bytes: List<u8>, encoding: Encoding, dropped: Size }

const marks: List<Mark> = [
  Mark { bytes: [0xef, 0xbb, 0xbf], encoding: :utf8, dropped: 3 },
  Mark { bytes: [0xfe, 0xff], encoding: :utf16_big, dropped: 2 },
  Mark { bytes: [0xff, 0xfe], encoding: :utf16_little, dropped: 2 },
  Mark { bytes: [0, '<'], encoding: :utf16_big, dropped: 0 },
  Mark { bytes: ['<', 0], encoding: :utf16_little, dropped: 0 },
]

// Without a mark, UTF-8 is a guess that the XML declaration may correct. Until then each block ends
// at a ">", so that nothing after the declaration is decoded wrongly.
type Stage = unread | guessed | settled

pub type Decoder {
  encoding: Encoding = :utf8,
  stage: Stage = :unread,
  bytes: List<u8> = [],
  used: Size = 0,  // How many of the bytes have been decoded.
  pub readonly is_finished: Bool = false,

  // The bytes that are going to be pushed, if a proof has said what they'll be. No code can read
  // them, so what's proved with them in view holds of a decoder that has never seen them.
  pub readonly to_come: ProofOnly<List<u8>> = proof_only([]),
}
  claim @used <= @bytes.size and (@stage is not :unread or @used == 0)
  claim @stage is :settled or @encoding is :utf8
  claim if @is_finished { @to_come.is_empty() }

pub type Block =
  | text(Text)  // It's never empty.
  | need_input
  | ended
  | partial_char  // The bytes end partway through a character that more could have completed.
  | invalid

pub fn Decoder.new(take document: ProofOnly<List<u8>>) -> Decoder {
  claim result.ahead() == decode_document(document) and result.to_come == document
  claim result.encoding_ahead() == detect(document).0

  Decoder { to_come: document }
}

pub fn Decoder.push(edit self, chunk: [u8]) {
  claim if (old @to_come).starts_with(chunk) {
    old @to_come == chunk + @to_come and @bytes_ahead() == (old self).bytes_ahead()
  }

  // Waiting until half is used keeps the moves linear for a caller who pushes far ahead.
  if @used >= @bytes.size - @used {
    @bytes.remove_range(0, @used)
    @used = 0
  }

  @bytes.extend(chunk)
  @to_come = proof_only(@to_come[min(chunk.size, @to_come.size)..])
}

pub fn Decoder.finish(edit self) {
  @is_finished = true
  @to_come = proof_only([])
}

pub fn Decoder.undecoded(self) -> Size { @bytes.size - @used }

// Settles the encoding, given the name in the XML declaration. Returns the reason if it can't.
pub fn Decoder.declare(edit self, name: Str) -> Problem? {
  proved require @has_begun()
  claim @has_begun()
  claim if decoding.means(name, old @encoding) { result is none and @encoding == old @encoding }

  meanings = encodings.named(name)
  if meanings.is_empty() { return :unsupported_encoding(name) }
  if @stage is :settled {
    return if meanings.has(@encoding) { none } else { :wrong_encoding(name) }
  }

  // The declaration was read a byte to a character, so it can't be right that it's in UTF-16.
  if meanings[0] is :utf16_big | :utf16_little { return :wrong_encoding(name) }
  @encoding = meanings[0]
  @stage = :settled
  none
}

// Settles the encoding of a document that doesn't name one.
pub fn Decoder.keep_encoding(edit self) {
  proved require @has_begun()

  @stage = :settled
}

// All the text that comes before the bytes at fault is returned before `:partial_char` or
// `:invalid`. It's `inline` to save a call for each chunk (see the top of scanner.stet).
pub inline fn Decoder.next(edit self) -> Block {
  claim @undecoded() + Int(result is :text(_)) <= old @undecoded()
  claim @encoding_ahead() == (old self).encoding_ahead()
  claim if (old self).has_begun() or result is not :need_input { @has_begun() }

  // Whatever has come so far, it takes the start of what the whole document says.
  spec before = (old self).ahead()
  claim match result {
    :text(text) => before == @ahead().after(text.bytes) and not text.is_empty()
    :need_input => before == @ahead() and not @is_finished
    :ended => before == @ahead() and before == Characters { is_complete: true }
    :partial_char | :invalid => before == @ahead() and before == Characters { is_complete: false }
  }

  if @stage is :unread {
    if not @read_mark() { return :need_input }

    // This could be the start of a character too, but there's no document for it to be part of.
    if @is_finished and is_part_of_mark(@bytes) { return :invalid }
  }

  var block = @bytes[@used..].first_items(block_size)
  if @stage is :guessed and block.find('>') is some(end) { block = block[..end + 1] }
  Decoded { text, size } = take encodings.decode(@encoding, block)
  proof {
    decodings_join(@encoding, block[..size], @bytes_ahead()[size..])
    prove @bytes_ahead() == block[..size] + @bytes_ahead()[size..]
    prove if text.is_empty() { size == 0 }
    prove if text.is_empty() and (@undecoded() >= max_char_size or @is_finished) {
      first_char(@encoding, @bytes_ahead()) is none
    }
  }

  @used += size
  if not text.is_empty() { return :text(text) }

  if @undecoded() < max_char_size and not @is_finished { return :need_input }
  if @undecoded() == 0 { return :ended }
  rest = @bytes[@used..].first_items(max_char_size)
  if can_start_char(@encoding, rest) { :partial_char } else { :invalid }
}

// Whether these are the first bytes of a byte order mark, and not all of it.
fn is_part_of_mark(bytes: [u8]) -> Bool {
  marks.any(mark => 0 < bytes.size < mark.dropped and mark.bytes.starts_with(bytes))
}

// Looks for a mark at the start of the bytes. Returns false if it's too soon to tell.
fn Decoder.read_mark(edit self) -> Bool {
  proved require not @has_begun()
  claim result == @has_begun() and (result or not @is_finished)
  claim @ahead() == (old self).ahead() and @encoding_ahead() == (old self).encoding_ahead()

  for mark in marks {
    if @bytes.starts_with(mark.bytes) {
      @encoding = mark.encoding
      @used = mark.dropped
      @stage = :settled
      return true
    }

    if mark.bytes.starts_with(@bytes) and not @is_finished { return false }
  }

  @stage = :guessed
  true
}

// The terms that the claims use.

// Whether it has looked for a mark.
pub spec fn Decoder.has_begun(self) -> Bool { @stage is not :unread }

pub spec fn Decoder.bytes_ahead(self) -> [u8] { @bytes[@used..] + @to_come }

pub spec fn Decoder.encoding_ahead(self) -> Encoding {
  if @has_begun() { @encoding } else { detect(@bytes_ahead()).0 }
}

// What the rest of the document says, including the part that hasn't come.
pub spec fn Decoder.ahead(self) -> Characters {
  if @has_begun() {
    decoding.decode(@encoding, @bytes_ahead())
  } else {
    decode_document(@bytes_ahead())
  }
}
