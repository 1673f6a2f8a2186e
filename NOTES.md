# Notes

## Rules that must always hold
1. No pilot has jobs that overlap or that cut into their rest, and no ship has two pilots, however its
   name is capitalized or spaced. No move, cancel, extension or late acceptance changes that.
2. A job is offered to the first pilot in the rota who is qualified, free and rested, and goes to the
   next if it's declined or expires. An extension never counts as another turn.
3. A pilot is only booked for a ship that they're qualified for, by accepting that offer while it's open.
4. All of these rules hold across a crash or a restart. A job that a pilot has been told is theirs stays
   booked, with any extension that was reported, until its release is saved. It never comes back once
   they're told that it's off. Starting the dispatcher never removes anything from the bookings file.
5. A move, cancel or extension that's rejected leaves that booking as it was.
6. No search ends, and no offer closes, without an event that says how. On shutdown, every open offer is
   withdrawn and every ship without a pilot is reported.
7. While the dispatcher runs, no job's start passes without its pilot being told that it's on or off,
   or a person being warned within 15 s of that start, or of the page being queued if that's later.
8. No run exits 0 with an unfinished job booked to a pilot who isn't on its roster or isn't qualified
   for it.
9. A line that nobody could be asked about never gets another line rejected.
10. One pilot's odd reply never holds up another's.

## Other rules

### Lines and names
- An `action` of `null` counts as none. A cancel's fields besides `id` are ignored.
- Ships' names match ignoring case beyond ASCII too (`ß` matches `SS`), in the bookings file as
  elsewhere. Events, pages and the file keep each job's spelling as it was sent.
- Ids, pilots and classes are compared exactly, including case. Neither they nor ships can be empty or
  have a space at either end.
- Lines that are read together are searched for together, soonest ship first, so a cancel or a move can
  free a pilot for an earlier line. A line with nobody to ask can still be moved or canceled then. But if
  it would get a later line rejected or ignored, it's `unfilled` first, as if they had come apart.

### Offers
- A pilot who has an open offer isn't free for another, even one that's a week later. A ship whose
  remaining pilots all have one waits, and the waiting ship that starts soonest is served first.
- A ship whose start has passed is `too_late`, even if it was waiting, and isn't offered.
- A gap of exactly the rest period is enough. A new `--rest` applies to new bookings, and old ones stand.
  An extension needs this run's rest after its new end, and the gap before its start stands.
- A pilot's time to reply starts when the paging service takes the offer. It expires only once the
  service has shown that there was no reply by the deadline, and until then an acceptance counts.
- A pilot is `unreachable` if the service refuses the offer, or fails it 8 times while it answers polls.
  So if polls work and every page fails, each pilot is passed over in turn.
- A reply that can't be understood counts as none, and is logged at each poll that has it.
- The 60 s before `pager_failing` start again whenever no offer is open, or a poll succeeds. A poll whose
  list has only odd replies has succeeded.

### Moves and extensions
- A released pilot counts as first only until that search ends. A move that's sent again after a crash,
  or after its ship was `unfilled`, follows the plain rota.
- A moved ship doesn't wait for a released pilot who has another offer open. So when two of a pilot's
  jobs are moved at once, the later one may go to someone else.
- A move whose id has nothing is an arrival even if it's too late or comes during a shutdown, so its
  ship is then `unfilled`.
- A pilot whose offer is withdrawn for an extension keeps their place, and counts as asked. So if nobody
  else is left, that ship is `nobody_accepted`.
- A job that has been extended can't be moved or canceled, even if the clock is then set back.

### Sending pages
- A failed call is logged on standard error and retried, after 1 s at first and at most 10 s.
- At most 16 pages are being sent at once, and at most 12 of them are releases, so that releases which
  hang hold up no search.
- That's a limit on a restart with hundreds of jobs under way. If pages take 1 s, about 200 get through in
  time, or about 60 if hundreds of new ships come at once too. The rest are `confirmation_failed` and then
  `confirmed`, and the exit is 1.
- New pages go first, starting with those that have failed least, and then the pages that a start sends
  again, soonest job first. But a start's pages go first for a run's first 4 s, and a page that has
  failed 8 times goes last.
- Neither a start's pages nor one other pilot's hanging pages delay a new page's first try by more than
  15 s. First tries go to the pilot with the fewest pages being sent, and one whose last page failed gets
  one call while others' first tries wait. So the loss of that call can add more, to a queue of new pages
  that's already a minute long.
- For retries and a start's pages, pilots whose last page failed share 8 calls while other pilots' wait.
- If a job is extended before its confirmation has got through, that's retried with the new end. It
  counts as queued when the first one was.
- A release replaces a confirmation that hasn't got through, which is then reported no further. While the
  release fails, its pilot may be confirmed for another job at those hours, or its ship given to another.
- After the input ends, a confirmation or a release is retried until its job is over. If the dispatcher
  is down from the booking until then, nothing reports that the pilot wasn't told.

### Warnings and shutting down
- A page is reported as failed just once, and is still retried. That's at the first failed try after its
  job's start, or for a confirmation or a release, 5 minutes after this run queued it if that's sooner.
  Tried or not, it's reported 13 to 15 s after its job's start, or after it was queued if that's later.
- While a save is waiting for the disk, so is everything else, including warnings.
- At shutdown, the last pages are retried for 30 s. A second signal cuts that to 2 s.
- If standard output fails, the dispatcher shuts down, and the remaining events go to standard error. If
  the reader of either only stalls, dispatching goes on, and the exit waits until all has been read,
  however many signals come.

### Failed saves
- If a booking can't be saved, its offer is withdrawn and the dispatcher shuts down. The ship is
  `not_saved`, and is again if it's sent again before the exit. Extending it is refused with `unknown_id`.
- If the disk won't let a failed save's line be taken back, standard error says which line to delete.
  That's left to a person, since the dispatcher never cancels a saved booking on its own. If the line
  stays, the next run takes it as saved: it sends that release or confirmation, or has that new end.
- If a later run finds that such a booking's offer was withdrawn, it reports `confirmation_failed` and
  `not_saved`, and can't offer the ship or extend it. It can cancel it, or move it to other times.
- Once a run's input, output or bookings file has failed, canceling any ship that's `not_saved` is
  refused with `unknown_id`. A move of it is taken as an arrival, so it's `not_saved` again or `clashed`.
- A save also fails if the file has been moved or replaced during the run. Once a run has saved
  something, a change to just the file's times or permissions isn't an edit.

### Starting
- A start confirms every saved job that isn't over or released, and reports it as `confirmed`. It doesn't
  withdraw the offers that were open at a crash.
- The rota starts in the roster's order, and each booking that hasn't been released sends its pilot to
  the back.
- It won't start if another dispatcher has the bookings file, or if the file breaks a rule. A last line
  that's cut short or has zero bytes in it is damaged, but one that lacks only its line break isn't.
- Nor will it start with a release that matches no booking, or with an extension that doesn't give a later
  end to an earlier line's booking, or whose booking is released. So delete a booking's release or
  extensions with it.
