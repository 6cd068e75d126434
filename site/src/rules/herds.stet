// The two herds and their elephants.
import ./grid { Spot, columns, rows }

pub table Herd | label: Str {
  ochre        | "Ochre"
  slate        | "Slate"
}

pub fn Herd.rival(self) -> Herd {
  claim result != self

  if self == :ochre { :slate } else { :ochre }
}

pub const herd_size = 3
pub const elephant_count = 2 * herd_size

// The ochre herd has the first three numbers.
pub type ElephantId = Int where 0 <= it < elephant_count

pub const everyone: List<ElephantId> = [0, 1, 2, 3, 4, 5]

pub fn herd_of(id: ElephantId) -> Herd {
  if id < herd_size { :ochre } else { :slate }
}

pub fn Herd.members(self) -> List<ElephantId> {
  if self == :ochre { [0, 1, 2] } else { [3, 4, 5] }
}

const names: List<Text> = ["Asha", "Bibi", "Chui", "Tembo", "Pili", "Zuri"]

// The two that are awake in the lessons.
pub const asha: ElephantId = 0
pub const tembo: ElephantId = 3

pub fn name(id: ElephantId) -> Str { names[id] }

// Each elephant has a place of its own on the hillside, in front of its herd's cave mouth.
pub fn home(id: ElephantId) -> Spot {
  hillside = (rows - 1) * columns
  if id < herd_size { hillside + 4 - id } else { hillside + 6 + id }
}

// An elephant that has backed out can't move until the turn with the number `rests_until`.
// A sleeper takes no part in the night.
pub data Elephant { spot: Spot, rests_until: Int = 0, is_sleeper: Bool = false }

pub type Elephants = List<Elephant> where it.size == elephant_count
