// For test/large.py. Counts the elements on standard input, with no limits set. With the
// argument "omit", it omits indentation.
import io
import xmlpull { Parser }

fn main() {
  var parser = Parser.new(omit_indentation: Env.args().any(arg => arg == "omit")), count = 0
  loop {
    match parser.next() {
      :start(_) => count += 1
      :text(_) | :end(_) => {}
      :need_input => if io.read_stdin_chunk() is some(chunk) {
        parser.push(chunk)
      } else {
        parser.finish()
      }
      :done => break
    }
  }

  Console.print("{count}")
}
