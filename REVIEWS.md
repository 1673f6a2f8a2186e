# Reviews

## 2027-01-06, of 733de84

Unless a case says otherwise, the roster is ann (cargo, tanker), bob (cargo), cy (cargo), the rest is
10h, ships are cargo, and pilots accept at once.

### What was tried

The built program, against a fake paging service:
- Odd lines, times and options: leap seconds, nanoseconds, the year 10000, repeated keys, deep
  nesting, bytes that aren't UTF-8, and rests from 0 s to 228 years.
- The bookings file linked, cut, added to, edited, replaced, removed, unable to grow, and given to a
  second dispatcher. Streams closed, full or stalled, and the program piped into itself.
- Pages that are slow, hang, fail or overtake each other, at a start, an extension and a shutdown.
- 640 runs of 40 random arrivals, moves, cancels and extensions, with failing pages, a rest period
  that changed between runs, kills and signals. A separate model checked each offer's turn, rest,
  overlaps, the file and the last restart's confirmations. It found nothing.
- 100,000 past bookings, with 2,000 ships to book (10 s), and with 10,000 waiting at a signal (0.2 s).

### Bugs

**1. A ship that was too late can't be sent again with new times, if both lines are read together.**
- Input: at 11:00, send these in one write, or from a file: `x` from 10:54 to 12:00, and then `x` from
  11:30 to 12:30. Sending the arrivals again after a crash does just that.
- Right answer: the first is `unfilled` with `too_late`, and the second is offered and booked. NOTES.md
  says that a ship whose start has passed "can be sent again with new times", and that's what happens
  if the lines come 0.2 s apart.
- What it did: the second is `clashed` with the first, and then the first is `too_late`. Nobody is
  asked, so the ship has no pilot. The exit is 1.
- It's the same if the second line has a new id. Such a line also blocks an extension. With `a`,
  Aurora, booked from 08:00 to 09:00, send `x`, Aurora, from 10:00 to 12:00, and extend `a` to 12:00.
  Read together, that's refused with `ship_not_free`. Read apart, it's `extended`.

**2. Once a run has saved anything, an edit that keeps the bookings file's size isn't noticed.**
- Input: start with an empty file, and book `a`, which goes to ann. While it's still running, change
  `"ann"` to `"bob"` in the file, in place, as a person might to record a swap. Then send `b`, another
  ship at the same hours.
- Right answer: `b` is `unfilled` with `not_saved`, and the exit is 3. NOTES.md says that if the file
  "is edited, moved or replaced during a run, the next save fails". It does fail if the edit comes
  before the run's first save, or changes the size.
- What it did: `b` is booked and confirmed to bob, with no warning, and the exit is 0. The file has bob
  on two ships at once, and the next run won't start: "the saved booking for b conflicts with an
  earlier one".

### For the owner to decide

Each of these was seen, and could hurt, but the documents allow it or don't say.
- **Should a refused extension keep its pilot from new work?** Ann's job ends at 12:00, and extending
  it to 16:00 is refused with `ship_not_free`. A tanker at 22:00 is then booked to her, 6 hours after
  she really finished, with no further warning. NOTES.md's open questions only mention a job that
  she already has.
- **Should a mistyped extension be undoable?** An end in the wrong year is `extended`, which needs no
  person. The right end is then `not_later`, and a cancel is `already_started`. Ann gets no work for a
  year, and tankers are `nobody_free`, until someone stops the dispatcher and deletes the line.
- **Is "move or cancel that job first" the right advice after `pilot_not_free`?** If the next ship is
  on time, moving it to its own times is `repeated`. Moving it a little books the same pilot again,
  and the extension is still refused. What works is to cancel it, extend, and send its arrival again.
- **Should sending old moves again be safe?** If a ship was moved twice, and both lines are sent again
  after a restart, its booking at the right times is released. If nobody accepts this time, it's
  `unfilled`. Only each id's last move is safe to repeat.
- **Should a lost extension be noticed?** If its whole line is lost, the next run confirms the old end,
  books the pilot inside the extended hours, and exits with 0. README.md names this limit.
- **May a booking's old end reach the paging service last?** If a confirmation is slow when its job is
  extended, the one with the new end can overtake it. A service that keeps the latest page then has
  the old end. PAGER.md doesn't tell it to keep the later one.
- **Should a start refuse two bookings with one offer id,** as when a person copies a line to book a
  ship by hand? It confirms only the second, and exits with 0.
- **Should README.md say that deleting a release's line "brings the booking back"?** If the release was
  sent, the pilot's hours are taken again, but the ship is reported as `confirmation_failed` and
  `not_saved`.

Two gaps that the owner has already settled are still there: `Göta` with its accent sent as a separate
character gets a second pilot, and a shorter `--rest` applies around older bookings. The second now
lets an extension leave 1 hour before a job that was booked with 10.
