// Lays a script's statements end to end, each as long as its ticks. A running transaction moves
// along this ruler by one position a tick, and a waiting one stays where it is. All of a block's
// copies and tries go over the same positions.
import ./script { Template }

pub type Position = Int where it >= 0

// It's by line. A line with no statement has no length.
pub type Ruler { pub readonly ends: List<Position> }
  claim every later in 0..@ends.size, earlier in 0..later { @ends[earlier] <= @ends[later] }

pub fn Ruler.new(templates: [Template]) -> Ruler {
  var ends = List<Position>(), end = 0
  for template in templates {
    invariant every each_end in ends { each_end <= end }

    for statement in template.statements {
      ends.grow_to(statement.line, end)
      end += statement.ticks
      ends.push(end)
    }
  }

  Ruler { ends }
}

pub fn Ruler.start(self, line: Size) -> Position {
  if line == 0 { 0 } else { @ends[line - 1] }
}

// Returns the line that runs from this position to the next.
pub fn Ruler.line_at(self, position: Position) -> Size {
  @ends.partition_point(end => end <= position)
}
