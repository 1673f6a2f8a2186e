# Notes

## Open questions
- **Should a restart with hundreds of jobs under way send more pages at once?** Taken as no. With 16
  calls and pages that take 1 s, about 200 get through in time, or about 60 if hundreds of new ships
  come at once too. The rest are `confirmation_failed` and then `confirmed`, and the exit is 1, since
  rule 16 outranks a restart's exit of 0. The alternative is to raise the 16.

## Rules that must always hold
1. No pilot has two jobs that overlap, however late an acceptance comes.
2. No ship has two pilots, however its name is capitalized or spaced.
3. Nobody is given work that cuts into their rest, before or after another job.
4. A job is offered to the first pilot in the rota who is qualified, free and rested, and goes to
   the next if it's declined or expires.
5. A job that a pilot has been told is theirs stays booked until its release is saved, and never
   comes back once they're told that it's off, even after a crash.
6. On shutdown, every open offer is withdrawn and every ship without a pilot is reported.
7. A pilot is only booked for a ship that they're qualified for, by accepting that offer while it's
   open.
8. No search ends, and no offer closes, without an event that says how.
9. These rules hold across a restart.
10. Starting the dispatcher never removes anything from the bookings file.
11. No run exits 0 with an unfinished job booked to a pilot who isn't on its roster or isn't
    qualified for it.
12. No move or cancel double-books a pilot or a ship, or cuts into rest, however late an acceptance
    of the old times comes.
13. A move, cancel or extension that's rejected leaves that booking as it was.
14. An extension that has been reported still stands after a crash or a restart.
15. An extension never counts as another turn in the rota.
16. While the dispatcher runs, no job's start passes without its pilot being told that it's on or off,
    or a person being warned within 15 s of that start, or of the page being queued if that's later.
17. A line that nobody could be asked about never gets another line rejected.
18. One pilot's odd reply never holds up another's.

## Other rules
- A pilot has one open offer at most, and meanwhile isn't free for another, even one that's a week
  later. A ship whose remaining pilots all have one waits, and may end `too_late`. The waiting ship
  that starts soonest is served first.
- A ship whose start has passed is reported as `too_late`, and isn't offered. It can be sent again
  with new times.
- Lines that are read together are searched for together, soonest ship first, so a cancel or a move
  can free a pilot for an earlier line. A line with nobody to ask can still be moved or canceled then.
  But if it would get a later line rejected or ignored, it's `unfilled` first, as if they had come apart.
- A second line with an arrival's id, other details and no action is `clashed`, and the first one
  stands. An `action` of `null` counts as none. A cancel's fields besides `id` are ignored.
- A released pilot counts as first only until that search ends. A move that's sent again after a
  crash, or after its ship was `unfilled`, follows the plain rota.
- A move whose id has nothing is an arrival even if it's too late or comes during a shutdown, so its
  ship is then `unfilled`.
- A moved ship doesn't wait for a released pilot who has another offer open. So when two of a pilot's
  jobs are moved at once, the later one may go to someone else.
- A gap of exactly the rest period is enough. A new `--rest` applies to new bookings, and old ones
  stand. A shorter one applies around older bookings too. An extension needs this run's rest after its
  new end, and the gap before its start stands.
- A pilot whose offer is withdrawn for an extension keeps their place, and counts as asked. So if
  nobody else is left, that ship is `nobody_accepted`.
- A job that has been extended can't be moved or canceled, even if the clock is then set back.
- If a job is extended before its confirmation has got through, that's retried with the new end. It
  counts as queued when the first one was.
- Two ship names are the same if they match ignoring case, beyond ASCII too (`ß` matches `SS`), with
  each run of spaces taken as one. Nothing else is ignored. That holds wherever ships are compared,
  in the bookings file too. Events, pages and the file keep each job's spelling as it was sent.
- Ids, pilots and classes are compared exactly, including case. Neither they nor ships can be empty
  or have a space at either end.
- A pilot's time to reply starts when the paging service takes the offer.
- An offer expires only once the service has shown that there was no reply by the deadline, so an
  outage costs nobody their turn. Until then an acceptance counts, unless the job should have started.
- A failed call is logged on standard error and retried, after 1 s at first and at most 10 s. A pilot
  is `unreachable` if the service refuses the offer, or fails it 8 times while it answers polls.
  So if polls work and every page fails, each pilot is passed over in turn.
- A reply that can't be understood counts as none, so its offer expires. It's logged on standard error
  at each poll that has it.
- The 60 s before `pager_failing` start again whenever no offer is open, or a poll succeeds. A poll
  whose list has only odd replies has succeeded.
- At most 16 pages are being sent at once. At most 12 of them are releases, so that releases which
  hang hold up no search.
- New pages go first, starting with those that have failed least, and then a start's repeated pages,
  soonest job first. But the repeats go first for a run's first 4 s, and a page that has failed 8 times
  goes last.
- Neither a start's repeats nor one other pilot's hanging pages delay a new page's first try by more
  than 15 s. First tries go to the pilot with the fewest pages being sent, and one whose last page
  failed gets one call while others' first tries wait. So the loss of that call can add more, to a
  queue of new pages that's already a minute long.
- For retries and repeats, pilots whose last page failed share 8 calls while other pilots' pages wait.
- A confirmation is reported as failed at the first failed try that ends 5 minutes or more after
  this run queued it, or once its job should have started if that's sooner. A withdrawal is reported
  if it fails once its job should have started. Tried or not, either is reported 13 to 15 s after its
  job's start, or after it was queued if that's later. Each is reported just once, and is still
  retried, so `confirmed` may follow.
- After the input ends, a confirmation is retried until its job is over. If the dispatcher is down
  from the booking until then, nothing reports that the pilot wasn't told.
- A release's page is retried and reported as a confirmation is, by the old job's times. It replaces
  a confirmation that hasn't got through, which is then reported no further. While it fails, its
  pilot may be confirmed for another job at those hours, or its ship given to another pilot.
- At shutdown, the last pages are retried for 30 s. A second signal cuts that to 2 s.
- If standard output fails, the dispatcher shuts down, and the remaining events go to standard error.
  If the reader of either only stalls, dispatching goes on, and the exit waits until all has been
  read, however many signals come.
- While a save is waiting for the disk, so is everything else, including warnings.
- If a booking can't be saved, its offer is withdrawn and the dispatcher shuts down. The ship is
  reported as `not_saved`, and is again if it's sent again before the exit. If the disk won't
  even let its line be taken back, standard error says which line to delete. Until then the ship
  can't be offered: a later run that finds that the offer was withdrawn reports
  `confirmation_failed` and `not_saved`. That run can also cancel it, or move it to other times.
  Extending a ship that's `not_saved` is refused with `unknown_id`.
- If a release can't be saved, and the disk won't let its line be taken back, standard error says
  which line to delete. If it stays, the next run takes the booking as released, and tells the pilot.
  The same goes for an extension: if its line stays, the next run has the new end.
- The dispatcher never cancels a saved booking on its own. A failed save's leftover line is for a
  person: if it stays, and its withdrawal never got through, the next run confirms it.
- A restart confirms every saved job that isn't over or released again, and reports it as
  `confirmed`. The rota is the roster's order, with each booking that hasn't been released sending
  its pilot to the back.
- A restart doesn't withdraw the offers that were open at a crash.
- If the bookings file is edited, moved or replaced during a run, the next save fails. So stop the
  dispatcher before you delete a line, even one that it has asked you to. Once a run has saved
  something, a change to just the file's times or permissions isn't an edit.
- It won't start if another dispatcher has the bookings file, or if the file is damaged or breaks a
  rule. A last line that's cut short or has zero bytes in it is damage, so a power cut may need a
  person. A whole booking that lacks only its line break isn't.
- Nor will it start with a release that matches no booking in the file, since the job that it was
  meant to end might come back. So delete a released booking's two lines together.
- Nor will it start with an extension that doesn't give a later end to an earlier line's booking,
  or whose booking is released. So delete a booking's extensions with it.
