// Finds where the cells of some CSV end, by testing 64 bytes at a time.
import masks
import cpu/simd512

// Each cell ends at a comma or a line feed.
pub data Separators { positions: List<u32>, line_count: Size }

// Returns none unless the text is valid CSV that ends in a line feed, with none inside a cell.
pub simd fn find(text: [u8]) -> Separators? {
  simd512.enable()
  if text.last() != '\n' or text.size > 1 << 31 { return none }

  var positions = List<u32>.filled(text.size / 8 + 64, 0), count = 0
  var scan = Scan {}, padded = [u8(0); 64]
  padded[..text.size % 64].copy_from(text[text.size - text.size % 64..])
  for start in 0..text.size by 64 {
    var found = if start + 64 <= text.size {
      scan.next(text[start..start + 64])
    } else {
      scan.next(padded)
    }

    if count + 64 > positions.size { positions.grow_to(2 * positions.size, 0) }
    edit room = positions[count..count + 64]
    total = found.count_ones()
    count += total

    // Writing past the last one does no harm, and spares a branch for each.
    for first in 0..64 by 8 {
      for at in first..first + 8 {
        room[at] = u32(start + masks.first_set_bit(found))
        found = masks.clear_first_set_bit(found)
      }

      if total <= first + 8 { break }
    }
  }

  if scan.mistakes != 0 { return none }
  positions.truncate(count)
  Separators { positions, line_count: scan.line_count }
}

// The masks have a bit for each byte of the last block.
type Scan {
  quoted: u64 = 0,
  closing_quotes: u64 = 0,
  separators: u64 = 1 << 63,  // The text begins with a cell.
  returns: u64 = 0,
  mistakes: u64 = 0,
  line_count: Size = 0,
}

// Returns the block's separators.
inline fn Scan.next(edit self, block: [u8]) -> u64 {
  require block.size == 64

  quotes = masks.bitmask_x64(at => block[at] == '"')
  commas = masks.bitmask_x64(at => block[at] == ',')
  feeds = masks.bitmask_x64(at => block[at] == '\n')
  returns = masks.bitmask_x64(at => block[at] == '\r')

  // This has each opening quote and what follows it, up to the closing one. A doubled quote closes
  // and opens again.
  var quoted = quotes ^ (@quoted >> 63)
  if quoted != 0 {
    for power in 0..6 { quoted ^= quoted <<% (1 << power) }
  }

  (separators, closing_quotes) = ((commas | feeds) & ~quoted, quotes & ~quoted)
  after_closing = following(closing_quotes, @closing_quotes)
  @mistakes |= feeds & quoted
  @mistakes |= quotes & quoted & ~(following(separators, @separators) | after_closing)
  @mistakes |= after_closing & ~(separators | returns | quotes)
  @mistakes |= following(returns, @returns) & ~feeds

  (@quoted, @closing_quotes, @separators, @returns) = (quoted, closing_quotes, separators, returns)
  @line_count += feeds.count_ones()
  separators
}

// Returns the bytes that come just after one of those in the mask.
inline fn following(mask: u64, in_last_block: u64) -> u64 { (mask <<% 1) | (in_last_block >> 63) }
