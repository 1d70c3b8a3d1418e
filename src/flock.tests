// Compares the reader with the plain one. Each rule about a book has its own tests in tests/.
import ./reading { expect_plain_reading, verdict }
import ./tests/books { header }
import ./tests/messy_books { any_book }

test "damaged text is read or rejected, and never panics" (position: u16, new_byte: u8?) {
  var input = copy "{header}a,,,M,yes\nb,0,,F,\n\"c\",a,b,F,no\nd,a,c,M,\ne,f,c,,\n".bytes
  index = Int(position) % input.size
  if new_byte is some(byte) { input[index] = byte } else { input.truncate(index) }
  expect not verdict(input.utf8_lossy()).is_empty()
  expect_plain_reading(input.utf8_lossy(), 30)
}

test "a generated book is read or rejected just as the plain reader does" (size: u8) {
  text = any_book(size % 40)
  trace(text)
  for piece_size in [1, 60, 400, 100_000] { expect_plain_reading(text, piece_size) }
}
