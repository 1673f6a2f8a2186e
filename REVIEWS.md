# Reviews

## 2027-01-06, of 733de84

Unless a case says otherwise, the roster is ann (cargo, tanker), bob (cargo), cy (cargo), the rest is
10h, ships are cargo, and pilots accept at once.

### What was tried

The built program, against a fake paging service:
- Odd lines, times and options: leap seconds, nanoseconds, the year 10000, repeated keys, deep
  nesting, bytes that aren't UTF-8, and rests from 0 s to 228 years.
- The bookings file linked, cut, added to, edited, replaced, removed, unable to grow, and given to a
  second dispatcher. Streams closed, full or stalled, and the program piped into itself.
- Pages that are slow, hang, fail or overtake each other, at a start, an extension and a shutdown.
- 640 runs of 40 random arrivals, moves, cancels and extensions, with failing pages, a rest period
  that changed between runs, kills and signals. A separate model checked each offer's turn, rest,
  overlaps, the file and the last restart's confirmations. It found nothing.
- 100,000 past bookings, with 2,000 ships to book (10 s), and with 10,000 waiting at a signal (0.2 s).

### Bugs

**1. A ship that was too late can't be sent again with new times, if both lines are read together.**
- Input: at 11:00, send these in one write, or from a file: `x` from 10:54 to 12:00, and then `x` from
  11:30 to 12:30. Sending the arrivals again after a crash does just that.
- Right answer: the first is `unfilled` with `too_late`, and the second is offered and booked. NOTES.md
  says that a ship whose start has passed "can be sent again with new times", and that's what happens
  if the lines come 0.2 s apart.
- What it did: the second is `clashed` with the first, and then the first is `too_late`. Nobody is
  asked, so the ship has no pilot. The exit is 1.
- It's the same if the second line has a new id. Such a line also blocks an extension. With `a`,
  Aurora, booked from 08:00 to 09:00, send `x`, Aurora, from 10:00 to 12:00, and extend `a` to 12:00.
  Read together, that's refused with `ship_not_free`. Read apart, it's `extended`.

**2. Once a run has saved anything, an edit that keeps the bookings file's size isn't noticed.**
- Input: start with an empty file, and book `a`, which goes to ann. While it's still running, change
  `"ann"` to `"bob"` in the file, in place, as a person might to record a swap. Then send `b`, another
  ship at the same hours.
- Right answer: `b` is `unfilled` with `not_saved`, and the exit is 3. NOTES.md says that if the file
  "is edited, moved or replaced during a run, the next save fails". It does fail if the edit comes
  before the run's first save, or changes the size.
- What it did: `b` is booked and confirmed to bob, with no warning, and the exit is 0. The file has bob
  on two ships at once, and the next run won't start: "the saved booking for b conflicts with an
  earlier one".

### For the owner to decide

Each of these was seen, and could hurt, but the documents allow it or don't say.
- **Should a refused extension keep its pilot from new work?** Ann's job ends at 12:00, and extending
  it to 16:00 is refused with `ship_not_free`. A tanker at 22:00 is then booked to her, 6 hours after
  she really finished, with no further warning. NOTES.md's open questions only mention a job that
  she already has.
- **Should a mistyped extension be undoable?** An end in the wrong year is `extended`, which needs no
  person. The right end is then `not_later`, and a cancel is `already_started`. Ann gets no work for a
  year, and tankers are `nobody_free`, until someone stops the dispatcher and deletes the line.
- **Is "move or cancel that job first" the right advice after `pilot_not_free`?** If the next ship is
  on time, moving it to its own times is `repeated`. Moving it a little books the same pilot again,
  and the extension is still refused. What works is to cancel it, extend, and send its arrival again.
- **Should sending old moves again be safe?** If a ship was moved twice, and both lines are sent again
  after a restart, its booking at the right times is released. If nobody accepts this time, it's
  `unfilled`. Only each id's last move is safe to repeat.
- **Should a lost extension be noticed?** If its whole line is lost, the next run confirms the old end,
  books the pilot inside the extended hours, and exits with 0. README.md names this limit.
- **May a booking's old end reach the paging service last?** If a confirmation is slow when its job is
  extended, the one with the new end can overtake it. A service that keeps the latest page then has
  the old end. PAGER.md doesn't tell it to keep the later one.
- **Should a start refuse two bookings with one offer id,** as when a person copies a line to book a
  ship by hand? It confirms only the second, and exits with 0.
- **Should README.md say that deleting a release's line "brings the booking back"?** If the release was
  sent, the pilot's hours are taken again, but the ship is reported as `confirmation_failed` and
  `not_saved`.

Two gaps that the owner has already settled are still there: `Göta` with its accent sent as a separate
character gets a second pilot, and a shorter `--rest` applies around older bookings. The second now
lets an extension leave 1 hour before a job that was booked with 10.

## 2027-01-06, a second review, of 5121038

The code is the same as in the review above, and so are the roster, the rest and the pilots' replies.

### What was tried

The built program, against a fake paging service, where the first review didn't look:
- Long queues of pages, behind a slow service or one pilot's hanging pager, at a restart, a cancel and a
  shutdown. That found both bugs below.
- HTTP: 100, 202, 204, 303 and 401, bodies that are chunked, cut short or ended by a close, odd replies,
  odd tokens and offer ids, a path in `PAGER_URL`, and every call hanging for 150 s.
- HTTPS: an untrusted certificate, signals to the whole process group, and the TLS helper killed.
- `nohup`, a pause of 25 s by SIGSTOP, and both outputs sent to one file, socket or terminal.
- Odd rosters, byte order marks, CRLF, a 50 MB line, and a device or a folder as the bookings file.
- 10,000 offers, with one page in seven failing. Memory stayed at about 6 MB.
- Other shapes of large input. A start takes 2 s with 100,000 bookings among 10 pilots, 1 s with 50,000
  extensions, and 10 s to confirm 20,000 jobs. Two are slow, but no port is likely to have them: a start
  with 100,000 visits of one ship (60 s), and 100,000 old moves sent again (77 s).

### Bugs

**1. A job can start while its confirmation or release is still waiting to be sent, and nobody is warned.**
- Input: the roster has 300 pilots, and the file has 2,000 bookings for the coming days. Book `x`, which
  starts in a minute, while the service answers its confirmation with 503, and kill the dispatcher.
  Restart it, with a service that now takes every page, in 1 s each.
- Right answer: by `x`'s start, its pilot has been told, or there's a `confirmation_failed` and the exit
  is 1. PAGER.md says that only a confirmation gives a pilot the job, so nobody will board. NOTES.md has
  a confirmation reported "once its job should have started", and a release likewise.
- What it did: the page for `x` was first tried 125 s after the restart, and 67 s after the job's start.
  That run's only event for `x` is `confirmed`, standard error is empty, and the exit is 0.
- It's the same for a release, with no crash. The file has 100 coming jobs for ann, and `x` for bob, which
  starts in 45 s. Once they're confirmed, ann's pages hang for 90 s. Cancel her jobs, and then `x`. Bob's
  release was first tried 80 s later, so he'd have gone to a job that was off. There's no
  `release_failed`, and the exit is 0.

**2. After a restart, a new ship's offer can wait minutes to be sent, and the ship can go unfilled.**
- Input: start with those 2,000 bookings, and a service that takes every page in 1 s. At once, send `x`,
  which starts in 2 minutes. NOTES.md says to send the arrivals again at just this point.
- Right answer: `x` is offered and booked in seconds, since every pilot is free and would accept, and no
  call fails. A ship that's sent after the start's confirmations is confirmed in 2 s.
- What it did: it reported `offered` at once, but the service never got the offer. For 125 s it got only
  the saved jobs' confirmations, which page nobody if they're repeats. `x` was `unfilled` with `too_late`.
- One pilot's pager can do it too. Start with 100 coming jobs for ann, whose pages hang, and send `x`,
  which starts in an hour. Bob's offer was sent after 60 s, and his confirmation after 70 s. If `x` starts
  in 45 s, he's never asked. With 10 jobs for ann, he's confirmed at once.

**The first review's bug 1 isn't only about ships that are too late.** In one write, send `x` with the
class `Cargo`, and then with `cargo`. The second is `clashed`, the first is `nobody_qualified`, and nobody
is asked. It's the same for a tanker that's `nobody_free`, followed by its line with times when ann is
free. Sent apart, each second line is booked.

### For the owner to decide

Each of these was seen, and could hurt, but the documents allow it or don't say.
- **Should a silent pilot be able to use up all of a ship's notice?** If a ship starts in less than
  `--offer-time` and ann doesn't reply, it's `too_late`, and bob and cy are never asked. Her page gives her
  300 s to reply, though the offer closes at the start, 30 s later.
- **Should a wrong token, or a long outage, need a person?** If every call gets 401, the only event is
  `offered` until the ship is `too_late`. Only standard error says why. It's the same for every open offer
  while a poll's response has one answer that isn't `accepted` or `declined`, even if the others accept.
- **Should a ship be able to change its pilot after its booked start?** A minute after it, a move or a
  cancel is `already_started`, and a new id inside the booked hours is `clashed`. That holds for a ship
  that hasn't come yet, and for one that's `booking_in_doubt` because its pilot has left.
- **Should a restart report a move that a crash interrupted?** If it's killed between `moved` and `booked`,
  the next run gives `release_sent` and exits with 0, and the ship has nobody. NOTES.md says to "send the
  arrivals again", and without the move that books the old times, also with 0.
- **Should a restart report a job that ended before its pilot was told?** NOTES.md names this gap. The
  next run calls its arrival `repeated`, lets it be extended past the present, pages nobody, and exits
  with 0.
- **May a moved ship be confirmed to a second pilot while the first one's release is failing?** The ticket
  on moves allows it. The service then has ann and bob both confirmed for the ship, and `release_failed`
  isn't due for 5 minutes.
- **Should a longer `--rest` put coming jobs in doubt?** Restart with 14h, and two of ann's jobs that are 10
  hours apart are both confirmed, with an exit of 0.
- **Should the roster refuse names that differ only in case?** `Ann Lee` and `ann lee` are booked for two
  ships at the same hours.
- **Should a line with a misspelled `action` key be `invalid`?** A booked ship's whole line with
  `"Action": "cancel"` is `repeated`. The booking stands, and the exit is 0.
