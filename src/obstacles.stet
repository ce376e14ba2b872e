// The reasons for which a job isn't paused, however much time it has to spare.
import system { FsError }
import ./dangers { Danger }
import ./locks { SharedLock }

// A `danger` lasts for as long as the looks show it, a `refusal` by Linux for the rest of the
// night, and a `shared_lock` until the other jobs that shared it have ended.
pub type Obstacle = danger(Danger) | refusal(why: FsError) | shared_lock(SharedLock)

// The others are met only in a pause.
pub fn Obstacle.is_foreseen(self) -> Bool { self is :danger(_) }

pub fn Obstacle.is_lifted(self, running: Set<Text>) -> Bool {
  self is :shared_lock(lock) and lock.names.count(name => running.has(name)) == 1
}
