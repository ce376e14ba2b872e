# Notes

## Open questions about the spec
- **Should a priority be raised again where the system allows it?** It never is. Most users can't,
  and the controller behaves the same for all of them. So a job that was lowered while it had time
  to spare stays lowered if it falls behind later, and is then helped like any other.
- **Is a job that can't make its deadline still worth helping?** It's helped, since it then finishes
  less late, and only other jobs' spare time is spent on it.
- **When has a job fallen behind?** When it's forecast to finish later than a margin before its
  deadline. Aiming at the deadline itself would miss it about half the time.

## Rules that must always hold
1. A job whose own forecast is late, or that has no forecast, is never slowed.
2. Slowing a job never costs it more time than it has to spare.
3. A job is slowed only for another that's behind and is waiting for processors. One that waits for
   a disk, a lock or the network slows nobody.
4. No priority is lowered past my floor, and none is raised.
5. A pause is brief. No job is left stopped, even if the controller is killed.
6. Only my jobs' processes are touched, and a job that I stopped myself stays stopped.
7. If the remaining work can't fit before a deadline, I'm told as soon as it has been measured.
