// What can come of slowing the jobs in a round.
import system { FsError }
import ./locks { SharedLock }
import ./proc { Nice }

// `at` is the position of the job that was chosen, and `helps` that of the one that's behind.
pub type Event =
  | lowered(at: Size, helps: Size, to: Nice)
  | not_lowered(at: Size, why: Text)
  | paused(at: Size, helps: Size, lasted: Duration)
  | not_paused(at: Size, why: FsError)
  | not_resumed(at: Size, pid: Int, why: FsError)
  | lock_found(SharedLock)
  | no_waker(why: Text)
  | held_up
