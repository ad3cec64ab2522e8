// What comes of placing a list of blocks. Here, `block` is a position in that list.
import ./obstacles { Obstacle }
import ./ranges { Range }

pub data Placed { block: Size, range: Range }
pub data Stuck { block: Size, obstacle: Obstacle }

pub type Outcome = placed(List<Placed>) | stuck(List<Stuck>)
