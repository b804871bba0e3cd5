// Makes long output a page at a time, on several cores, while the pages before are being printed.
import parallel

const pages_at_once = 4

// Calls `fill` for each page's number, and then `print` for each page in order. Only a few copies
// of `scratch` and `blank` are made, so `fill` gets them as an earlier call left them.
pub fn in_order<S: Copy + Owned, P: Copy + Owned, E>(
  count: Size,
  scratch: S,
  blank: P,
  fill: pure fn(Size, edit S, edit P),
  print: nonblocking fn(P) fails E,
) {
  var scratches = List.filled(pages_at_once, scratch)
  var batches = List.filled(2, List.filled(pages_at_once, blank))
  _ = batches.pipeline(
    count.ceil_div(pages_at_once),
    (batch, edit pages) => {
      done = batch * pages_at_once
      pages.truncate(count - done)
      parallel.each_index(pages.size, k => fill(done + k, edit scratches[k], edit pages[k]))
      true
    },
    (_, edit pages) => {
      for page in pages { print(page) }
    },
  )
}

const lines_per_page = 1024

// Prints what `add_line` appends for each number in `0..count`.
pub fn of_lines<E>(
  count: Size,
  add_line: pure fn(Size, edit List<u8>),
  print: nonblocking fn([u8]) fails E,
) {
  in_order(
    count.ceil_div(lines_per_page),
    (),
    List<u8>(),
    (number, edit _scratch, edit page) => {
      page.clear()
      first = number * lines_per_page
      for line in first..min(first + lines_per_page, count) { add_line(line, edit page) }
    },
    page => print(page),
  )
}

test "lines come out in order, however many pages they fill" {
  count = each(0, 1, lines_per_page, 9 * lines_per_page + 1)
  var printed = List<u8>()
  of_lines(count, (line, edit out) => out.put_le16(u16(line)), bytes => printed.extend(bytes))
  expect printed.load_le16s(line => Int(line)) == List.filled_by(count, line => line)
}
