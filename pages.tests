test "bytes on either side of a page's edge are zeroed" {
  var memory = List.filled(3 * page_size, u8(0))
  first = each(0, page_size - 1, page_size)
  last = each(page_size, 2 * page_size - 1, 2 * page_size, 3 * page_size - 1)
  (memory[first], memory[last]) = (1, 255)
  zero_all(edit memory, last + 1)
  expect memory == List.filled(3 * page_size, u8(0))
}

test "a list keeps its size, whether it's zeroed in place or replaced" {
  size = each(fresh_size - 1, fresh_size)
  var memory = List.filled(size, u8(0))
  memory[size - 1] = 1
  zero_all(edit memory, size)
  expect memory == List.filled(size, u8(0))
}
