# Pilot callout dispatcher

Offers arriving ships to harbor pilots in turn, with many offers open at once. It never double-books
a pilot or a ship, or cuts into a pilot's rest. Offers and replies go through a paging service, which
[PAGER.md](PAGER.md) describes.

## Running it

`stet build` builds tmp/main. This runs it against a fake paging service whose pilots always accept:

```sh
python3 test/fake_pager.py 8700 & sleep 1
export PAGER_URL=http://127.0.0.1:8700 PAGER_TOKEN=placeholder
echo '[{"name": "ann", "classes": ["cargo", "tanker"]}, {"name": "bob", "classes": ["cargo"]}]' > tmp/roster.json
echo '{"id": "v1", "ship": "Aurora", "class": "tanker", "start": "2099-03-01T10:00:00Z", "end": "2099-03-01T12:00:00Z"}' |
  tmp/main tmp/roster.json tmp/bookings.jsonl --rest 10h --offer-time 5m
kill $!
```

- **The roster** lists the pilots in turn order, with the classes of ship that each is qualified for.
- **The bookings file** is made if it's missing. Give every run the same one.
- **`--rest`** is the least time between two of a pilot's jobs, and is required.
- **`--offer-time`** is how long a pilot has to reply, 5 minutes by default.
- **Arrivals** come on standard input, a line each. `id` names one visit of a ship. Two ships'
  names are the same if they differ only in case, or in the length of a run of spaces. **Names that
  only look alike are different ships,** as when an accent is sent as a character of its own, or a
  space as a tab or a no-break space.
- **A move** is a whole arrival line, with the new times and `"action": "move"`. If its id has no
  booking or search it's simply an arrival, so it can be sent again after a crash.
- **A cancel** is `{"action": "cancel", "id": "v1"}`. The id can then be used again.
- **An extension** is `{"action": "extend", "id": "v1", "end": "2099-03-01T15:00:00Z"}`. It gives a
  later end to a booked job that has started, even if its old end has passed. Other fields are ignored.

A pilot who takes a job goes to the back of the rota. One who declines, doesn't reply or is passed
over keeps their place. Each pilot is asked about a job once. When nobody is left, the ship is
reported as unfilled, and sending its line again starts a new search.

A move or a cancel ends that id's search, or releases its booking. A released pilot is told that the
job is off, and gets their turn back: the rota is as if that booking had never been made. A move then
starts a fresh search, in which that pilot counts as first. They have to be qualified, free and
rested, and accept, like anyone, so a move can leave a ship unfilled.

An extended job keeps its pilot, offer id and start, and isn't another turn in the rota. Its pilot
isn't asked or paged. **An extension is refused if it would run into the pilot's next booking, the rest
before it, or the ship's next visit.** If just an open offer to the pilot is in the way, that's
withdrawn, and its job goes to the next pilot.

- **A refused extension protects none of the pilot's real rest.** After `pilot_not_free`, cancel the
  next job, extend, and send that job again. After `ship_not_free`, move or cancel the ship's next
  visit, and extend again.
- **A mistyped extension is only undone by stopping the dispatcher and deleting its line** in the
  bookings file.

It runs until its input has ended and its searches are over, or until SIGINT, SIGTERM or SIGHUP. A
signal withdraws the open offers, and reports every ship that it has read and not filled. Searches
aren't saved, so those ships have to be sent again. **After a crash, send just each id's latest arrival
or move,** since an older move would release the booking at the right times.

If a line of the bookings file is damaged, as the last can be after a power cut, it won't start, and
standard error gives the line's number. Check that booking with the pilots, and then mend or delete
the line. A release is a second line for its booking, with `"released": true`. An extension is another,
with the new end and `"extended": true`. **Deleting the line of a release that was sent doesn't give the
pilot the job back:** it takes up their hours again, but they've been told that it's off. **The loss of
whole lines can't be noticed,** unless it leaves a release or an extension without its booking: what
they held is forgotten. Nor can a change between runs that leaves a line a valid booking.

Stop the dispatcher before you edit the file, or its next save fails. It goes by the time of the file's
last change, so **it can miss an edit that keeps the size** and is made while a line is being written,
within a tick of the disk's clock after the last change (a few milliseconds, or 2 s on FAT), or through
a memory mapping.

## Output

Each event is a line of JSON on standard output. Those in bold need a person.

| `event` | Meaning |
|-|-|
| `offered` | The job is being offered to `pilot`. |
| `declined`, `expired`, `unreachable` | That offer is over, and the job goes to the next pilot. |
| `booked` | The pilot accepted, and the booking is saved. |
| `confirmed` | The paging service has the page that tells the pilot so. |
| `withdrawn` | The offer was taken back, because its search ended, or because an extension leaves its pilot no room for it. |
| `released` | The `pilot` no longer has that `job`, and that's saved. |
| `release_sent` | The paging service has the page that tells the pilot so. Each start sends it again, until that job's end. |
| `canceled` | The `job` was canceled. |
| `moved` | The new `job` has replaced `was`, and its search has begun. |
| `extended` | The `job` that `pilot` has under `offer` now ends later than `was`, and that's saved. |
| **`unfilled`** | The ship has no pilot. `reason` is `nobody_qualified`, `nobody_free`, `nobody_accepted`, `too_late`, `not_saved` or `shutdown`. |
| **`confirmation_failed`**, **`withdrawal_failed`** | The pilot may not have been told: the service refused the page, or it was still failing when the job should have started or the run ended. Even one that hasn't been tried is reported by 15 s after the job's start, or after it was queued if that's later. A confirmation is also reported once it has been failing for 5 minutes, and `confirmed` may still follow. A booking still stands. |
| **`release_failed`** | The pilot may not know that the job is off. It's reported as soon as a confirmation would be, and `release_sent` may still follow. |
| **`booking_in_doubt`** | A saved job isn't over, and its `pilot` no longer fits: `reason` is `not_on_roster` or `not_qualified`. Each run reports it once: at the start, or when a job that was over is extended past the present. The booking still stands, and each start confirms it again. |
| **`pager_failing`** | Offers have been open for 60 s with every poll for replies failing, and `problem` is the latest failure. It isn't given again until a poll has succeeded. Retries go on, and nobody loses their turn. |
| `repeated` | The arrival or move has the details of a job that's already booked or being searched for, or the extension has its booking's present end. It was ignored. |
| **`clashed`** | The arrival or move was rejected, as `known` has its id (for a move, with another ship or class), or its ship at an overlapping time. |
| **`change_refused`** | The move, cancel or extension for `id` changed nothing. `reason` is the first that applies in the table below. `repeated` and `clashed` come before those. |
| **`invalid`** | That `line` of the input isn't an arrival, a move, a cancel or an extension. |

| `reason` | Refuses | Meaning |
|-|-|-|
| `unknown_id` | cancel, extension | The id has no booking or search. |
| `already_started` | move, cancel | The booked job has started. |
| `too_late` | move | The new start has passed. |
| `not_started` | extension | The id has only a search, or its start is still to come. Send a move. |
| `not_later` | extension | The new end is before the present one. |
| `shutdown` | any | The dispatcher is shutting down. |
| `ship_not_free` | extension | It would overlap another visit of the ship that's booked or being searched for. |
| `pilot_not_free` | extension | It would overlap a later booking of the pilot's, or cut into the rest before it. |
| `not_saved` | any | The bookings file couldn't be written, so the dispatcher shuts down. |

It exits with 0 if nothing needed a person, 1 if something did, 2 if it couldn't start, and 3 if it
stopped because its input, its output or the bookings file failed.

## What's proved, and what's tested

### Proved

These rules are proved of the bookings that a run holds, by their booked hours. So an overrun only
counts once it's `extended`. That a restart brings back just the bookings that weren't released, each
with its last end, is only tested.

**The schedule**
- No pilot has overlapping jobs. A new booking leaves this run's rest period before and after each job
  that its pilot already has. A longer rest period from an earlier run isn't kept.
- No visit is booked twice, and no ship has two pilots at the same time. Which names count as one
  ship's is only tested.
- A booking that keeps those rules is never refused.

**Offers**
- An offer goes to the first pilot in the rota who is qualified, has no other open offer, would be
  rested, and isn't on that search's list of those already asked. A pilot who was released from the
  job by a move counts as first.
- After a round of offers, no ship waits while a pilot could be asked, and that round has given up
  none while a pilot was left for it, unless it was too late. When it's too late is only tested.
- Clearing the way for an arrival or an extension leaves no search in its way in which nobody has been
  asked and nobody can be. It gives up only those, and ones that are marked as having had nobody to ask
  when their line was read. Setting that mark, clearing the way before each line, and what a move
  clears are only tested.
- A pilot has one open offer at most, and so does a visit. A run never uses an offer's id twice.
- A pilot is only booked for a ship that they're qualified for, with the run's rest period, and by a
  reply that accepts that very offer while it's open. A reply to one that has closed changes nothing.
  The paging service is believed about who replied.
- Restoring a saved booking, or extending one, gives a `booking_in_doubt` event just if its job isn't
  over, its pilot is off the roster or isn't qualified for it, and this run hasn't said so yet. That
  the run then exits with 1 is only tested.
- An acceptance books the job if its offer is still open when the reply is fetched, and the booking
  can be saved. That pilot goes to the back of the rota, and the others keep their order. An offer
  closes at its job's start, so an acceptance that's fetched later is lost, even if it was sent in time.
- After a decline, an expiry or an unreachable pilot, the search goes back to waiting.

**Moves and cancels**
- They keep all the rules above. One that's made leaves its id with no booking and no open offer, and
  other ids keep their bookings, offers and searches. It gives a `canceled` event, or else a `moved`
  event and a search in which nobody has been asked.
- Each is made, taken as an arrival, or rejected with an event. One that's rejected changes no
  booking, saves nothing and pages nobody. Which are rejected, and why, is only tested. So is taking a
  failed save's line back out of the file.
- After a release, pilots with no booking come first in the rota, and then those whose last booking
  was made longest ago. That the former are in the roster's order is only tested.
- When a booking is moved, its pilot counts as first in the new search. That they still do if that
  search is moved again is only tested.

**Extensions**
- They keep the rules on the schedule and on offers. One that's made is of a job that has started, and
  gives it the end that was asked for. It keeps its pilot, offer id and start, and leaves this run's
  rest period before each of the pilot's later jobs. No other booking changes.
- Making or restoring one leaves the rota as it was, and the booking in its place in the order.
- If its pilot would no longer be rested for an open offer, that's withdrawn, and its search goes back
  to waiting. That other offers stay open is only tested.
- One that's rejected gives an event, changes no booking, saves nothing and pages nobody. Which are
  rejected, and why, is only tested. So is the rule that a pilot isn't paged about an extension.

**Nothing is lost**
- An arrival, once it's taken in, is searched for until exactly one event settles it: `booked`,
  `unfilled`, `repeated` or `clashed`, or until its id is moved or canceled. An offer stays open until
  exactly one event closes it.
- A shutdown gives a `withdrawn` event for every open offer, and an `unfilled` event for every ship
  that was still being searched for. The run ends with no search or event left over.
- Each of those events is reported, and a page is queued whenever an offer opens or closes. If a
  booking can't be saved, a withdrawal is queued and the ship is reported as unfilled instead. That a
  release's page is queued, and that a start queues confirmations and releases again, is only tested.
- A confirmation, a withdrawal or a release stays queued until the service takes or refuses it, or a
  later page about that offer replaces it. Sending it, reporting that it failed, and printing what's
  reported are only tested.

**Saving**
- Nowhere in the program is a confirmation queued unless that booking or its extension has been saved,
  or was in the file at the start with no release. That a run doesn't confirm a booking after
  releasing it is only tested. Only pages that were queued are handed on to be sent.
- A running dispatcher only extends a booking once that has been saved, and never releases one that
  has been extended. That a restart confirms it just once is only tested.
- A running dispatcher only releases a booking once that has been saved. A release's page is only
  queued then, or if the release was in the file at the start.
- A save succeeds only once it has added a line that holds that booking, release or extension, and
  synced it. The file is synced at the start too, and nothing but opening it, ending its last line
  and saving to it changes a file.
- A saved line reads back as just what was saved. The file only opens if every line that isn't blank
  can be read as a booking, a release or an extension.
- Opening the file and ending its last line can only read it, sync it and add to it. That a refused
  file is left as it was, and that a start removes nothing even if the disk fails, are only tested.

### Checked at run time

Names, job times and the options are checked as they're read, and saved bookings are checked against
the schedule's rules at the start.

### Only tested

Besides what's named above: which waiting ship or page goes first, that no pilot is asked twice in a
search, which `reason` is given, whether an arrival is `repeated` or `clashed`, when deadlines and
retries fall, how long a page waits, warning of untold pilots and failing polls, noticing an edit to the
file, signals, exit codes, reading the input and the replies, the queues between tasks, the HTTP calls,
that a stalled reader stops nothing, and that two runs' offer ids differ.

The whole command runs against a fake paging service through outages, lost replies, disk errors,
crashes and power cuts, with generated ships and pilots who take several jobs, and with generated
moves and cancels. A job is extended through the same failures. The command is also shut down at
generated moments while things fail, and run with generated backlogs of slow and hanging pages. The
built program runs with 300 pilots, 100,000 past bookings, 2,000 bookings moved or canceled at once,
600 extensions sent at once, and 10,000 ships waiting.
