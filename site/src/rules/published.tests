// An address that has been shared, and a best result that has been saved, hold only a reef's
// number. So each number has to go on meaning the same puzzle, and these tests pin what it means.
//
// If one fails, don't bring it up to date. Undo the change, or give the new reefs new numbers. An
// uncharted reef also depends on pilot.stet's search, on the order of the swells, and on `random`.
import codec
import sha256
import ./reef { Square }
import ./uncharted { ReefNumber, chart_for }

// A square, as notation.stet reads it.
fn spell(square: Square) -> Text {
  "{square.floor}" + "o".repeat(square.rubble) + if square.has_coral { "*" } else { "" }
}

// All that makes a reef the puzzle that it is. Its note may change, and so may the way to its par.
fn entry_for(number: ReefNumber) -> Text {
  chart = chart_for(number)
  rows = chart.reef.squares.map(spell).chunks(9).map(row => row.join(" "))
  "{number}: {chart.name}, goal {chart.goal}, par {chart.par()}: {rows.join(" / ")}"
}

// The twelve charts, the first and last uncharted reefs, and five that only just come out as they
// do. For instance, reef 1252 changes if the search follows one more game, and 93 if one fewer.
const published: Str = embed "published.txt"

test "each reef that's written out in published.txt is still as it was" {
  entry = published.lines()[each(0..19)]
  number = entry.cut(':').0.to_int() else panic("an entry begins with its number")
  expect entry_for(ReefNumber(number)) == entry
}

expect published.lines().size == 19

test "so are a hundred more, from all over the range" {
  set_time_limit(120s)
  entries = List.filled_by(100, turn => entry_for(ReefNumber(14 + turn * 10_099)))
  expect codec.hex(sha256.sha256(entries.join("\n")))
    == "2ac17db6cb4f8ee54b5b5d4b0a6e3dfae673907e820142cec9c45ee3f649295d"
}
