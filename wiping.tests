test "bytes on either side of a page's edge are zeroed" {
  var memory = List.filled(3 * page_size, u8(0))
  first = each(0, page_size - 1, page_size)
  last = each(page_size, 2 * page_size - 1, 2 * page_size, 3 * page_size - 1)
  (memory[first], memory[last]) = (1, 255)
  zero(edit memory[..last + 1])
  expect memory == List.filled(3 * page_size, u8(0))
}
