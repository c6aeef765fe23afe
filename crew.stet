// The questions that the library asks the crew's tool, which keeps the choreography and the camera
// models.

// The tool's own pointer to its models.
pub foreign type Models

// A camera holding one of its framings during one beat.
pub data Aim { camera: Size, framing: Size, beat: Size }

// How good a picture is, where 100 is the best.
pub type Quality = Int where 0 <= it <= 100

pub type View = blocked | clear(Quality)

pub type MoveTime = Duration where it >= 0s

// The time for a move that can't be made. It's the longest Duration, and no song has room for it.
export const impossible_move: Duration = (1 << 60) * 1us

pub port Crew {
  // How well a camera can frame a moment.
  view(models: Models, aim: Aim) pure -> View

  // How long a camera needs between the last beat of one of its shots and the first of its next.
  // This is asked even if both have the same framing, since the dancers may have moved.
  move_time(models: Models, from: Aim, to: Aim) pure -> MoveTime
}
