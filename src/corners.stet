// The program keeps a block's directions in one form, as a list with an item for each corner. The
// search knows nothing of corners, so this also numbers their creases as its unknowns, and converts
// the answers that go in and come out.
import ./vertex { Direction }

// Each corner of a shrunken tile has two creases of its own: the tile's side that leaves it
// counterclockwise, and the end of the pleat along that side.
pub data CornerDirections { side: Direction, end: Direction }

pub fn side_unknown(corner: Size) -> Size { 2 * corner }
pub fn end_unknown(corner: Size) -> Size { 2 * corner + 1 }
pub fn unknown_count(corners: Size) -> Size { 2 * corners }

// The answer that stands for those directions. It numbers them itself, to check the code below.
pub spec fn as_answer(directions: [CornerDirections]) -> [Direction] {
  range_list(0, 2 * directions.size)
    .map(i => if i % 2 == 0 { directions[i / 2].side } else { directions[i / 2].end })
}

pub fn flatten(directions: [CornerDirections]) -> List<Direction> {
  claim result == as_answer(directions)

  var answer = List.filled(unknown_count(directions.size), Direction.mountain)
  for corner, own in directions {
    answer[side_unknown(corner)] = own.side
    answer[end_unknown(corner)] = own.end
  }

  answer
}

pub fn by_corner(answer: [Direction]) -> List<CornerDirections> {
  List.filled_by(answer.size / 2, corner => CornerDirections {
    side: answer[side_unknown(corner)],
    end: answer[end_unknown(corner)],
  })
}
