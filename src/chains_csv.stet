// Writes the table of longest chains as CSV.
import ./chains { Band, Longest }
import ./maxplus { lanes }
import ./pages
import ./timetable { Repeats, Timetable }

// Cells are written for this many columns at a time, so that their entries stay in the L1 cache.
const block_columns = 64

type Block = [[u32; lanes]; block_columns]

// A comma and up to seven digits, which is enough for two weeks of seconds.
const max_cell_size = 8

type CellSize = u8 where it <= max_cell_size

// The cell for every entry that a band could have, as a little-endian word.
type Cells { words: List<u64>, sizes: List<CellSize> }

// The lines of one band are the first `size` bytes.
data Page { buffer: List<u8> = [], size: Size = 0 }

pub fn write<E>(timetable: Timetable, repeats: Repeats, add: nonblocking fn([u8]) fails E) {
  require chains.is_in_reach(timetable, repeats)

  var heading = "from"
  for event in timetable.events { heading.add(",{name_cell(event.name.of(timetable.text))}") }
  add(heading + "\n")

  longest = Longest(timetable, repeats)
  cells = Cells.up_to(longest.upper_bound(timetable))
  pages.in_order(
    timetable.events.size.ceil_div(lanes),
    Band(),
    Page {},
    (number, edit band, edit page) => {
      band.fill(timetable, longest, number * lanes)
      page.fill(timetable, longest, band, number * lanes, cells)
    },
    page => add(page.buffer[..page.size]),
  )
}

// A name has no quotes or line breaks, so only a comma needs care.
fn name_cell(name: Str) -> Text {
  if name.has(',') { "\"{name}\"" } else { name }
}

fn Cells.up_to(most_seconds: Size) -> Cells {
  var words = List.filled(most_seconds + 2, u64(','))
  var sizes: List<CellSize> = List.filled(most_seconds + 2, 1)
  for seconds in 0..=most_seconds {
    prefix = if seconds < 10 { 0 } else { seconds / 10 + 1 }
    last_digit = u64('0') + u64(seconds % 10)
    words[seconds + 1] = words[prefix] | (last_digit << (8 * Int(sizes[prefix])))
    sizes[seconds + 1] = sizes[prefix] + 1
  }

  Cells { words, sizes }
}

// `band` has the rows of the events from `first` on.
simd fn Page.fill(
  edit self,
  timetable: Timetable,
  longest: Longest,
  band: Band,
  first: Size,
  cells: Cells,
) {
  events = timetable.events.size
  names = timetable.events[first..].first_items(lanes)
    .map(event => name_cell(event.name.of(timetable.text)))

  // The lines grow side by side, each with room for its longest, and are moved together at the end.
  longest_name = names.map(name => name.size).max() else 0
  room =
    longest_name + events * Int(cells.sizes[cells.sizes.size - 1]) + block_columns * max_cell_size
  @buffer.grow_to(names.size * room, 0)
  var ends: [Size; lanes] = [0; lanes]
  for row, name in names {
    ends[row] = row * room + name.size
    @buffer[row * room..ends[row]].copy_from(name.bytes)
  }

  var block: Block = [[0; lanes]; block_columns]
  for start in 0..events by block_columns {
    width = min(block_columns, events - start)
    band.read(longest, start, edit block[..width])
    for row in 0..names.size {
      // In the last block, the spare columns are written too, and then taken back.
      spare = block[width..].sum(column => Int(cells.sizes[column[row]]))
      ends[row] += write_cells(edit @buffer[ends[row]..], block, row, cells.words, cells.sizes)
        - spare
    }
  }

  @size = 0
  for row in 0..names.size {
    @buffer[ends[row]] = '\n'
    line_size = ends[row] + 1 - row * room
    @buffer.copy_items(row * room, @size, line_size)
    @size += line_size
  }
}

// The hot loop. Each cell is stored as a whole word, and the next one overwrites what's spare. The
// count is fixed so that the loop is unrolled.
simd fn write_cells(
  edit out: [u8],
  block: Block,
  row: Size,
  words: [u64],
  sizes: [CellSize],
) -> Size {
  require row < lanes, sizes.size == words.size, out.size >= block_columns * max_cell_size

  var size: Size = 0
  for j in 0..block_columns {
    entry = block[j][row]
    out.store_le64(size, words[entry])
    size += sizes[entry]
  }

  size
}
