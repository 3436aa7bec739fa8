// For test/javascript.py. Counts the elements on standard input, which it pushes in chunks of the
// size in its first argument. With the argument "omit", it omits indentation, and with "gather" it
// gathers the root.
import io
import xmlpull { Parser }

fn main() {
  args = Env.args()
  chunk_size = args[0].to_int() else panic("the first argument is a size")
  document = io.read_stdin()
  var parser = Parser.new(omit_indentation: args.any(arg => arg == "omit"))
  var rest = document[..], count = 0
  loop {
    match parser.next() {
      :start(_) => {
        count += 1
        if args.any(arg => arg == "gather") { parser.gather(1 << 40) }
      }
      :text(_) | :end(_) => {}
      :need_input if rest.is_empty() => parser.finish()
      :need_input => {
        chunk = rest.first_items(chunk_size)
        parser.push(chunk)
        rest = rest[chunk.size..]
      }
      :done => break
    }
  }

  Console.print("{count}")
}
