// Turns chunks of bytes into blocks of text, wherever the chunks were cut.

// Text is decoded a block at a time, so that a huge chunk isn't held twice.
const block_size = 64 * 1024

pub type Decoder {
  bytes: List<u8> = [],
  used: Size = 0,  // How many of the bytes have been decoded.
  pub readonly is_finished: Bool = false,
}

pub type Block =
  | text(Text)  // It's never empty.
  | need_input
  | ended
  | invalid

pub fn Decoder.new() -> Decoder { Decoder {} }

pub fn Decoder.push(edit self, chunk: [u8]) {
  // Waiting until half is used keeps the moves linear for a caller who pushes far ahead.
  if @used >= @bytes.size - @used {
    @bytes.remove_range(0, @used)
    @used = 0
  }

  @bytes.extend(chunk)
}

pub fn Decoder.finish(edit self) { @is_finished = true }

// All the text that comes before an invalid byte is returned before `:invalid` is.
pub fn Decoder.next(edit self) -> Block {
  block = @bytes[@used..].first_items(block_size)
  whole = block.trim_partial_char()
  if whole.is_empty() {
    return if not @is_finished { :need_input } else if block.is_empty() { :ended } else { :invalid }
  }

  text = valid_utf8_prefix(whole)
  @used += text.size
  if text.is_empty() { :invalid } else { :text(text) }
}

fn valid_utf8_prefix(bytes: [u8]) -> Str {
  if bytes.utf8() is some(text) { return text }
  bytes[..bytes.find_invalid_utf8() else never].utf8() else never
}
