// Zeroes memory without writing to the pages that were never written, which take no memory yet.
//
// A byte that isn't zero has been written, so its page is in use. There's no telling where a page
// starts, but each byte between two such bytes that are within a page's length shares one's page.
//
// Swapping a list for a new one wouldn't do. The runtime may reuse a block, and write zeros all
// over it.

// No machine's pages are smaller.
pub const page_size = 4096

// Makes every byte zero. A loop that tests each byte wouldn't do, since the compiler can turn that
// into vector code that stores them all.
pub fn zero(edit bytes: [u8]) {
  claim never panics
  claim every byte in bytes { byte == 0 }

  for start in 0..bytes.size by page_size {
    zero_written(edit bytes[start..min(start + page_size, bytes.size)])
  }
}

fn zero_written(edit bytes: [u8]) {
  if is_blank(bytes) { return }
  first = bytes.find_where(byte => byte != 0) else return
  last = bytes.find_last_where(byte => byte != 0) else first
  bytes[first..last + 1].fill(0)
}

// Most pages may be blank, and this looks at many bytes at a time.
pub inline fn is_blank(bytes: [u8]) -> Bool {
  claim result == every byte in bytes { byte == 0 }

  var bits: u8 = 0
  for byte in bytes { bits |= byte }
  bits == 0
}
