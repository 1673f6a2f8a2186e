# Notes

## Open questions
- **Can an arrival be moved or canceled?** The spec doesn't say, so it can't. A second line with
  the same id and other details is rejected, and the first one stands.
- **Is a ship still worth offering once its job should have started?** Taken as no: its times are
  then wrong, and rest can't be worked out from them. It's reported unfilled, and can be sent again
  with new times.
- **Must the rules hold across a restart?** Taken as yes, so bookings are kept in a file.
- **May the dispatcher cancel a saved booking itself?** Taken as no, even if it finds that the offer
  was withdrawn after a failed save. It reports the ship, and a person deletes the line. If the
  withdrawal never got through either, and nobody deletes it, the next run confirms that booking.
- **May a shorter `--rest` cut into the rest around an older booking?** Taken as yes: after a job
  booked with `10h`, a run with `1h` books that pilot an hour later, with no warning. The alternative
  is to keep the longer of the two, which makes a mistyped long rest hard to undo.
- **Is a pilot with an unanswered offer free for another ship?** Taken as no, even if the jobs are a
  week apart. So they lose that turn, and an urgent ship that only they can take may end `too_late`.
  The alternative is several open offers for a pilot, where the jobs leave enough rest.
- **Are `Aurora` and `AURORA` one ship?** Taken as no, so with two ids they get two pilots. The
  alternative is to ignore case and spacing, or to require an IMO number.
- **How early should a person hear of a confirmation that keeps failing?** Taken as when the job
  should start, as for a ship with no pilot. Until then it's only in the log. A few minutes after the
  booking would leave time to phone the pilot, but would also flag every longer outage. If the
  dispatcher is down from the booking until the job is over, nothing reports it.
- **Should a restart withdraw the offers that were open at a crash?** Taken as no. Such a pilot never
  hears back, and may be asked about the same job again. The alternative is to save every offer.
- **Should a booking stand if its pilot has left the roster, or lost that class?** Taken as yes, and
  it's confirmed again with no warning. The alternative is to report the ship.
- **May a start drop the last line of the bookings file?** Taken as yes if it looks torn, so that a
  power cut needs no person. A confirmed booking that was later cut short or zeroed looks the same,
  and is forgotten with only a line in the log. The alternative is to refuse to start.
- **Should pilots be passed over if the service answers polls but fails every page?** Taken as yes,
  since one broken pager looks the same. That takes about a minute for each, and the ship then ends
  as `nobody_accepted`. The alternative is to wait until it's too late.

## Rules that must always hold
1. No pilot has two jobs that overlap, however late an acceptance comes.
2. No ship has two pilots.
3. Nobody is given work that cuts into their rest, before or after another job.
4. A job is offered to the first pilot in the rota who is qualified, free and rested, and goes to
   the next if it's declined or expires.
5. A job that a pilot has been told is theirs is never forgotten, even after a crash.
6. On shutdown, every open offer is withdrawn and every ship without a pilot is reported.
7. A pilot is only booked for a ship that they're qualified for, by accepting that offer while it's
   open.
8. No search ends, and no offer closes, without an event that says how.

## Other rules
- A pilot has one open offer at most, and meanwhile isn't free for another. A ship whose remaining
  pilots all have one waits, and the waiting ship that starts soonest is served first.
- A gap of exactly the rest period is enough. A new `--rest` applies to new bookings, and old ones
  stand.
- Ids, ships, pilots and classes are compared exactly, including case. None can be empty or have a
  space at either end.
- A pilot's time to reply starts when the paging service takes the offer.
- An offer expires only once the service has shown that there was no reply by the deadline, so an
  outage costs nobody their turn. Until then an acceptance counts, unless the job should have started.
- A failed call is logged on standard error and retried, after 1 s at first and at most 10 s. A pilot
  is `unreachable` if the service refuses the offer, or fails it 8 times while it answers polls.
- At most 16 pages are being sent at once, and those that have failed least go first.
- A confirmation or a withdrawal that fails once its job should have started is reported as failed,
  just once. It's still retried, so `confirmed` may follow.
- After the input ends, a confirmation is retried until its job is over.
- At shutdown, the last pages are retried for 30 s. A second signal cuts that to 2 s.
- If standard output fails, the dispatcher shuts down, and the remaining events go to standard error.
  If the reader of either only stalls, dispatching goes on, and the exit waits until all has been
  read, however many signals come.
- If a booking can't be saved, its offer is withdrawn and the dispatcher shuts down. The ship is
  reported as `not_saved`, and is again if it's sent again before the exit. If the disk won't
  even let its line be taken back, standard error says which line to delete. Until then the ship
  can't be offered: a later run that finds that the offer was withdrawn reports
  `confirmation_failed` and `not_saved`.
- A restart confirms every saved job that isn't over again, and reports it as `confirmed`. The rota
  is the roster's order, with each saved booking sending its pilot to the back.
- Searches aren't saved, so after a crash or a shutdown, send the arrivals again.
- If the bookings file is edited, moved or replaced during a run, the next save fails. So stop the
  dispatcher before you delete a line, even one that it has asked you to.
- It won't start if another dispatcher has the bookings file, or if the file is damaged or breaks a
  rule. A last line that a crash tore is dropped, unless it's long enough to have been two bookings
  (374 bytes), which counts as damage. To cancel a booking, stop the dispatcher, delete its line and
  tell the pilot.
