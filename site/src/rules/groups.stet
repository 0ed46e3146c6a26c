// Where an exported test goes. A subtask is given by its position, and only subtasks earn points.
pub type Group = samples | subtask(Size)

// What the judge calls it.
pub fn Group.number(self) -> Int {
  match self {
    :samples => 0
    :subtask(position) => position + 1
  }
}
