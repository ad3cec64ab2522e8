// What can block a user. Here, a host is its position in `Fleet.hosts`.
import ./blocks { Block }
import ./doubt { Doubt }
import ./ranges { Id, Range }

// Another user's ids in use, which a block runs into.
pub data Neighbor { user: Text, host: Size, core: Range }

// Another user's login id.
pub data Login { user: Text, host: Size, id: Id }

// Why a user can't be given a block, or can't be retired.
pub type Obstacle =
  | crowded_by(Neighbor)
  | reserved_id(Int)
  | out_of_ids
  | file_full(host: Size)
  | too_many_lines(own: Int)
  | in_doubt(host: Size, doubt: Doubt)
  | still_owned(id: Int)
  | login_missing(id: Int)
  | login_shared(Login)
  | login_in_the_way(Login)

pub data Refusal { block: Block, obstacle: Obstacle }
