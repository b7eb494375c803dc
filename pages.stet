// Zeroes memory without writing to the pages that were never written, which take no memory yet.

// No machine's pages are smaller.
const page_size = 4096

// The runtime takes a list this large straight from the system, as pages that aren't in use. For a
// smaller one, it may reuse a block and write zeros all over it. test/clearing.sh checks both
// sides.
const fresh_size = 1 << 25

// Makes every byte zero, given that those from `extent` on already are.
pub fn zero(edit memory: List<u8>, extent: Size) {
  proved require extent <= memory.size, every at in extent..memory.size { memory[at] == 0 }
  claim never panics
  claim memory.size == old memory.size and every byte in memory { byte == 0 }

  size = memory.size
  if size >= fresh_size {
    // The old list goes first, so that there needn't be room for both.
    memory = []
    memory = List.filled(size, 0)
  } else {
    for start in 0..extent by page_size {
      zero_written(edit memory[start..min(start + page_size, extent)])
    }
  }
}

// The bytes may lie across two pages, so this only writes between two bytes that aren't zero.
fn zero_written(edit bytes: [u8]) {
  // Most pages may be blank, and this looks at many bytes at a time.
  if bytes.max() == 0 { return }
  first = bytes.find_where(byte => byte != 0) else return
  last = bytes.find_last_where(byte => byte != 0) else first
  bytes[first..last + 1].fill(0)
}
