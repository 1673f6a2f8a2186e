# Pilot callout dispatcher

A harbor pilot boards an arriving ship and guides it into port. This command finds a pilot for each
ship. You tell it which ships are coming and when, and it offers each job to one pilot after another
until someone accepts. It runs many of these searches at once. It never gives a pilot two jobs at the
same time, gives a ship two pilots, or cuts into the rest that a pilot needs between jobs.

The pilots take turns, and the order of their turns is called the rota. A job is offered to the first
pilot in the rota who is qualified for that class of ship, free and rested. A pilot who takes a job goes
to the back of the rota. One who declines, doesn't reply or is passed over keeps their place. Each pilot
is asked about a job once. When nobody is left, the ship is reported as unfilled, and you can send it
again to start a new search.

The dispatcher reaches the pilots through a paging service, which [PAGER.md](PAGER.md) describes. Each
message to a pilot is called a page. A pilot who accepts only has the job once a page has confirmed it.

## Finding pilots for ships

Run this from the top of the project. It builds the dispatcher, starts a fake paging service whose pilots
always accept, and sends one tanker. It uses a new folder each time, so it starts with no bookings.

```sh
stet build
python3 test/fake_pager.py 8700 & sleep 1
export PAGER_URL=http://127.0.0.1:8700 PAGER_TOKEN=placeholder
dir=$(mktemp -d)
echo '[{"name": "ann", "classes": ["cargo", "tanker"]}, {"name": "bob", "classes": ["cargo"]}]' > "$dir/roster.json"
echo '{"id": "v1", "ship": "Aurora", "class": "tanker", "start": "2099-03-01T10:00:00Z", "end": "2099-03-01T12:00:00Z"}' |
  tmp/main "$dir/roster.json" "$dir/bookings.jsonl" --rest 10h --offer-time 5m
kill $!
```

After the build's own messages, it prints three events. They say that the job was offered to ann, that
she accepted and was booked, and that the service has her confirmation. Only `at` and `offer` differ from
run to run.

```json
{"event":"offered","at":"2027-01-07T04:30:02.561444Z","offer":"cade4a8c-2795-4863-bb2a-7a36389401eb-1","pilot":"ann","job":{"id":"v1","ship":"Aurora","class":"tanker","start":"2099-03-01T10:00:00.000Z","end":"2099-03-01T12:00:00.000Z"}}
{"event":"booked","at":"2027-01-07T04:30:02.564561Z","offer":"cade4a8c-2795-4863-bb2a-7a36389401eb-1","pilot":"ann","job":{"id":"v1","ship":"Aurora","class":"tanker","start":"2099-03-01T10:00:00.000Z","end":"2099-03-01T12:00:00.000Z"}}
{"event":"confirmed","at":"2027-01-07T04:30:02.564988Z","offer":"cade4a8c-2795-4863-bb2a-7a36389401eb-1","pilot":"ann","job":{"id":"v1","ship":"Aurora","class":"tanker","start":"2099-03-01T10:00:00.000Z","end":"2099-03-01T12:00:00.000Z"}}
```

- **`PAGER_URL` and `PAGER_TOKEN`** are the paging service's address and its token.
- **The roster** lists the pilots in their first turn order, with the classes of ship that each is
  qualified for.
- **The bookings file** keeps the bookings from one run to the next, and is made if it's missing. In a
  real port, give every run the same one.
- **`--rest`** is the least time between two of a pilot's jobs, and is required.
- **`--offer-time`** is how long a pilot has to reply, and is 5 minutes by default. An offer also closes
  at its job's start, so **an acceptance that's fetched later is lost,** even if it was sent in time.
- **Arrivals** come on standard input, one on each line. The `id` names one visit of a ship. Two ships'
  names are the same if they differ only in case, or in the length of a run of spaces. **Names that
  only look alike are different ships,** as when an accent is sent as a character of its own, or a
  space as a tab or a no-break space.

### Stopping and restarting

The dispatcher runs until its input has ended and its searches are over, or until SIGINT, SIGTERM or
SIGHUP. A signal withdraws the open offers, and reports every ship that it has read and not filled.
Searches aren't saved, so those ships have to be sent again. **After a crash, send just each id's latest
arrival or move,** since an older move would release the booking at the right times.

It exits with 0 if nothing needed a person, 1 if something did, 2 if it couldn't start, and 3 if it
stopped because its input, its output or the bookings file failed.

### Events

Each event is a line of JSON on standard output. Those in bold need a person.

| `event` | Meaning |
|-|-|
| `offered` | The job is being offered to `pilot`. |
| `declined`, `expired`, `unreachable` | That offer is over, and the job goes to the next pilot. |
| `booked` | The pilot accepted, and the booking is saved. |
| `confirmed` | The paging service has the page that tells the pilot so. |
| `withdrawn` | The offer was taken back, because its search ended, or because an extension leaves its pilot no room for it. |
| `released` | The `pilot` no longer has that `job`, and that's saved. |
| `release_sent` | The paging service has the page that tells the pilot so. Each start sends it again, until that job's end. |
| `canceled` | The `job` was canceled. |
| `moved` | The new `job` has replaced `was`, and its search has begun. |
| `extended` | The `job` that `pilot` has under `offer` now ends later than `was`, and that's saved. |
| **`unfilled`** | The ship has no pilot. `reason` is `nobody_qualified`, `nobody_free`, `nobody_accepted`, `too_late`, `not_saved` or `shutdown`. |
| **`confirmation_failed`**, **`withdrawal_failed`** | The pilot may not have been told: the service refused the page, or it was still failing when the job should have started or the run ended. Even one that hasn't been tried is reported by 15 s after the job's start, or after it was queued if that's later. A confirmation is also reported once it has been failing for 5 minutes, and `confirmed` may still follow. A booking still stands. |
| **`release_failed`** | The pilot may not know that the job is off. It's reported as soon as a confirmation would be, and `release_sent` may still follow. |
| **`booking_in_doubt`** | A saved job isn't over, and its `pilot` no longer fits: `reason` is `not_on_roster` or `not_qualified`. Each run reports it once: at the start, or when a job that was over is extended past the present. The booking still stands, and each start confirms it again. |
| **`pager_failing`** | Offers have been open for 60 s with every poll for replies failing, and `problem` is the latest failure. It isn't given again until a poll has succeeded. Retries go on, and nobody loses their turn. |
| `repeated` | The arrival or move has the details of a job that's already booked or being searched for, or the extension has its booking's present end. It was ignored. |
| **`clashed`** | The arrival or move was rejected, as `known` has its id (for a move, with another ship or class), or its ship at an overlapping time. |
| **`change_refused`** | The move, cancel or extension for `id` changed nothing. `reason` is the first that applies in the table under [Refused changes](#refused-changes). `repeated` and `clashed` come before those. |
| **`invalid`** | That `line` of the input isn't an arrival, a move, a cancel or an extension. |

## Changing a job

### Moves and cancels

To move a ship, send its whole arrival line with the new times and `"action": "move"`. If its id has no
booking or search, the move is simply an arrival, so it can be sent again after a crash. To cancel a
ship, send `{"action": "cancel", "id": "v1"}`. Its id can then be used again.

A move or a cancel ends that id's search, or releases its booking. A released pilot is told that the
job is off, and gets their turn back: the rota is as if that booking had never been made. A move then
starts a fresh search, in which that pilot counts as first. They have to be qualified, free and
rested, and accept, like anyone, so a move can leave a ship unfilled.

### Extensions

If a job runs late, send `{"action": "extend", "id": "v1", "end": "2099-03-01T15:00:00Z"}`. This gives a
later end to a booked job that has started, even if its old end has passed. Other fields are ignored.
The dispatcher goes by the booked hours, so **an overrun only counts once it's `extended`.**

An extended job keeps its pilot, offer id and start, and isn't another turn in the rota. Its pilot
isn't asked or paged. **An extension is refused if it would run into the pilot's next booking, the rest
before it, or the ship's next visit.** If just an open offer to the pilot is in the way, that's
withdrawn, and its job goes to the next pilot.

- **A refused extension protects none of the pilot's real rest.** After `pilot_not_free`, cancel the
  next job, extend, and send that job again. After `ship_not_free`, move or cancel the ship's next
  visit, and extend again.
- **A mistyped extension is only undone by stopping the dispatcher and deleting its line** in the
  bookings file.

### Refused changes

A `change_refused` event gives the first of these reasons that applies.

| `reason` | Refuses | Meaning |
|-|-|-|
| `unknown_id` | cancel, extension | The id has no booking or search. |
| `already_started` | move, cancel | The booked job has started. |
| `too_late` | move | The new start has passed. |
| `not_started` | extension | The id has only a search, or its start is still to come. Send a move. |
| `not_later` | extension | The new end is before the present one. |
| `shutdown` | any | The dispatcher is shutting down. |
| `ship_not_free` | extension | It would overlap another visit of the ship that's booked or being searched for. |
| `pilot_not_free` | extension | It would overlap a later booking of the pilot's, or cut into the rest before it. |
| `not_saved` | any | The bookings file couldn't be written, so the dispatcher shuts down. |

## Mending the bookings file

The file has a line of JSON for each booking. A release is a second line for its booking, with
`"released": true`. An extension is another, with the new end and `"extended": true`.

If a line is damaged, as the last can be after a power cut, the dispatcher won't start, and standard
error gives the line's number. Check that booking with the pilots, and then mend or delete the line.

- **Stop the dispatcher before you edit the file,** even to delete a line that it has asked you to, or
  its next save fails. It goes by the time of the file's last change, so **it can miss an edit that keeps
  the size** and is made while a line is being written, within a tick of the disk's clock after the last
  change (a few milliseconds, or 2 s on FAT), or through a memory mapping.
- **Deleting the line of a release that was sent doesn't give the pilot the job back.** It takes up their
  hours again, but they've been told that it's off.
- **The loss of whole lines can't be noticed,** unless it leaves a release or an extension without its
  booking. What those lines held is forgotten. Nor can the dispatcher notice a change between runs that
  leaves a line a valid booking.

## What's proved

`stet prove` proves these rules for every input. They're about the bookings that a run holds, by their
booked hours, and they believe the paging service about who replied. Read them with the next section,
which lists the parts around them that are only tested.

**The schedule**
- No pilot has overlapping jobs. A new booking leaves this run's rest period before and after each job
  that its pilot already has. A longer rest period from an earlier run isn't kept.
- No visit is booked twice, and no ship has two pilots at the same time.
- The schedule never refuses a booking that keeps those rules.

**Offers**
- An offer goes to the first pilot in the rota who is qualified, has no other open offer, would be
  rested, and isn't on that search's list of those already asked. A pilot who was released from the
  job by a move counts as first.
- After a round of offers, no ship waits while a pilot could be asked. That round gives up no ship while
  a pilot is left for it, unless it's too late.
- A dead end is a search in which nobody has been asked, and nobody can be or it's marked as having had
  nobody. Giving up the dead ends that block an arrival or an extension leaves none in its way, and ends
  no other search.
- A pilot has one open offer at most, and so does a visit. A run never uses an offer's id twice.
- A run only books a pilot for a ship that they're qualified for, and by a reply that accepts that very
  offer while it's open. A reply to an offer that has closed changes nothing.
- Accepting an open offer books the job, unless it's too late or the booking can't be saved. That pilot
  goes to the back of the rota, and the others keep their order.
- After a decline, an expiry or an unreachable pilot, the search goes back to waiting.
- Restoring a saved booking, or extending one, gives a `booking_in_doubt` event just if its job isn't
  over, its pilot is off the roster or isn't qualified for it, and this run hasn't said so yet.

**Moves and cancels**
- They keep all the rules above. One that's made leaves its id with no booking and no open offer, and
  other ids keep their bookings, offers and searches. It gives a `canceled` event, or else a `moved`
  event and a search in which nobody has been asked.
- Each is made, taken as an arrival, or rejected with an event. One that's rejected changes no
  booking, saves nothing and queues no page of its own.
- After a release, pilots with no booking come first in the rota, and then those whose last booking
  was made longest ago.
- When a booking is moved, its pilot counts as first in the new search.

**Extensions**
- They keep the rules on the schedule and on offers. One that's made is of a job that has started, and
  gives it the end that was asked for. It keeps its pilot, offer id and start, and leaves this run's
  rest period before each of the pilot's later jobs. No other booking changes.
- Making or restoring one leaves the rota as it was, and the booking in its place in the order.
- If its pilot would no longer be rested for an open offer, that's withdrawn, and its search goes back
  to waiting.
- One that's rejected gives an event, changes no booking, saves nothing and queues no page of its own.

**Nothing is lost**
- An arrival, once it's taken in, is searched for until exactly one event settles it (`booked`,
  `unfilled`, `repeated` or `clashed`), or until its id is moved or canceled. An offer stays open until
  exactly one event closes it.
- A shutdown gives a `withdrawn` event for every open offer, and an `unfilled` event for every ship
  that was still being searched for. The run ends with no search or event left over.
- Each of those events is reported, and a page is queued whenever an offer opens or closes. If a
  booking can't be saved, a withdrawal is queued and the ship is reported as unfilled instead.
- A confirmation, a withdrawal or a release stays queued until the service takes or refuses it, or a
  later page about that offer replaces it. Only pages that were queued are handed on to be sent.

**Saving**
- A confirmation is only queued if that booking or its extension has been saved, or was in the file at
  the start with no release.
- A running dispatcher only extends or releases a booking once that change has been saved, and never
  releases one that has been extended. A release's page is only queued then, or if the release was in
  the file at the start.
- A save succeeds only once it has added a line that holds that booking, release or extension, and
  synced it. The file is synced at the start too, and nothing but opening it, ending its last line
  and saving to it changes a file.
- A saved line reads back as just what was saved. The file only opens if every line that isn't blank
  can be read as a booking, a release or an extension.
- Opening the file and ending its last line can only create it, read it, sync it and add to it.

## What's only tested

Everything else is only tested. That includes these parts.

**Input and offers**
- The tests cover reading the lines and the options, which names count as one ship's, and whether an
  arrival is `repeated` or `clashed`. Names, job times and options are also checked as they're read.
- They cover which waiting ship goes first, when a ship is too late, when an offer's deadline falls and
  which `reason` is given. They show that no pilot is asked twice in a search, and that two runs' offer
  ids differ.
- They cover marking a search as having had nobody, giving up dead ends before each line, and which of
  them a move gives up.

**Moves, cancels and extensions**
- The tests cover which of them are rejected, and why.
- They show that after a release the pilots with no booking are in the roster's order, and that a
  released pilot is still first after a second move.
- They show that an extension's pilot isn't paged about it, and that other offers stay open.

**Pages**
- The tests cover the HTTP calls, reading the replies and passing them on, which page goes first, how
  long it waits and when it's retried. They cover the warnings about untold pilots and failing polls.
- They show that a release's page is queued, and that a run doesn't confirm a booking after releasing it.

**Restarts and the bookings file**
- The tests show that a start brings back just the bookings that weren't released, each with its last
  end, and that it queues each confirmation and release again, once. Saved bookings are also checked
  against the schedule's rules at every start.
- They cover taking a failed save's line back, and noticing an edit. They show that a refused file is
  left as it was, and that a start removes nothing even if the disk fails.

**The process**
- The tests cover signals, exit codes (including the 1 after `booking_in_doubt`), printing what's
  reported, and the queues between tasks. They show that a stalled reader stops nothing.

`stet test` runs the whole command against a fake paging service, through outages, lost replies, disk
errors, crashes and power cuts. It does so with generated ships, moves and cancels, with pilots who take
several jobs, and with a job that's extended. It also shuts the command down at generated moments while
things fail, and gives it generated backlogs of slow and hanging pages. With `--scripts`, the built program
runs with 300 pilots, 100,000 past bookings, 2,000 bookings moved or canceled at once, 600 extensions sent
at once, and 10,000 ships waiting.
