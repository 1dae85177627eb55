// Where a chick has been, as the marks that Win joins up for her sketch. A climb has no time limit,
// so she lifts her pencil over ground that she has already been over a few times.
import ../rules/grid { Spot }

// She makes a mark when the chick is further than this from her last one.
const stride = 5

// She thinks of the ground as squared paper, and puts only so many marks in a square.
const square = 6
const most_marks_in_a_square = 3

// `been` has every spot that the chick has been seen at.
pub type Trail { pub readonly marks: List<Spot>, pub readonly been: ProofOnly<List<Spot>> }
  // There's a mark within 8 cells, which is under 3 cm, of everywhere that the chick went.
  claim every spot in @been {
    any mark in @marks { is_close(spot, mark) }
  }
  // There's none anywhere else.
  claim every mark in @marks { @been.has(mark) }
  // However long the climb, the marks are limited by the size of the ground.
  claim every spot: Spot {
    @marks.count(mark => square_of(mark) == square_of(spot)) <= 3
  }

// Five cells across and five down come to just over seven.
spec fn is_close(a: Spot, b: Spot) -> Bool { -5 <= a.x - b.x <= 5 and -5 <= a.y - b.y <= 5 }

fn square_of(spot: Spot) -> (Int, Int) { (spot.x.floor_div(square), spot.y.floor_div(square)) }

pub fn Trail.new() -> Trail {
  claim result.been == [grid.egg]

  Trail { marks: [grid.egg], been: proof_only([grid.egg]) }
}

pub fn Trail.follow(edit self, chick: Spot) {
  claim @been == old @been + [chick]

  is_marked = @marks.last()?.is_within(stride, chick) == true
    or @marks.count(mark => square_of(mark) == square_of(chick)) >= most_marks_in_a_square
  if not is_marked { @marks.push(chick) }
  @been = proof_only(@been + [chick])
}

// The pencil's strokes. Marks that are more than a stride and a step apart aren't joined, since she
// lifted it between them.
pub fn strokes(marks: [Spot]) -> List<List<Spot>> {
  var drawn = List<List<Spot>>()
  for i, mark in marks {
    if i == 0 or not mark.is_within(stride + 2, marks[i - 1]) { drawn.push([]) }
    drawn[drawn.size - 1].push(mark)
  }

  drawn
}
