// Runs the searches for pilots. Nothing here waits or does any input or output: each method is told
// what happened, and adds what follows from it to `events`.
//
// A pilot has one open offer at most, and so does a job. So while an offer is open, nothing can be
// booked that would stop its pilot from taking it.
part dispatch_terms

import json { Json }
import ./events {
  Cancellation, Clash, Doubt, DoubtReason, Event, Extension, Move, Offer, RefusalReason, Repeat,
  Unfilled, UnfilledReason,
}
import ./jobs { Change, Job, Name, ship_key }
import ./rota { Pilot, Rota }
import ./schedule {
  Booking, Rest, Schedule, are_separate_visits, has_no_pilot, is_rested, is_rested_after,
  with_extension,
}

pub data Rules { rest: Rest, offer_time: Duration }

pub type Answer = accepted | declined
pub data Reply is Json { offer: Text, answer: Answer }

// The job of a line, ready to be compared with every search. `ship` is its ship's key, which is
// too slow to work out for each comparison.
type Visit { job: Job, ship: Text }
  claim @ship == ship_key(@job.ship)

// `job` and `ship` are its visit's. `asked` has the pilots who've been offered the job.
// `released_pilot` had the job before it was moved, and counts as first in the rota. It
// `had_nobody` if there was nobody to ask when its line was read, and there has been no round of
// offers since.
type Search {
  job: Job,
  ship: Text,
  asked: Set<Text> = Set(),
  released_pilot: Name? = none,
  had_nobody: Bool = false,
}
  claim @ship == ship_key(@job.ship)

// `deadline` is none until the paging service has taken the offer.
data OpenOffer { id: Text, pilot: Name, search: Search, deadline: MonotonicTime? = none }

pub type Dispatcher {
  pub readonly rules: Rules,
  rota: Rota,
  schedule: Schedule = Schedule(),
  waiting: List<Search> = [],  // The searches with no open offer, soonest job first.
  open: List<OpenOffer> = [],
  pub readonly events: List<Event> = [],
  run_id: Text,
  offers_made: Int = 0,
  doubted: Set<Text> = Set(),  // The ids of the jobs that have been reported as in doubt.
}
  // A job is only announced as booked if the schedule took it, with this run's rest period.
  claim every event in @events {
    if event is :booked(offer) { @schedule.bookings.has(booking_for(offer, @rules.rest)) }
  }
  // Nobody is offered or booked for a ship that they aren't qualified for.
  claim every offer in @open { is_qualified(@rota.pilots, offer.pilot, offer.search.job) }
  claim every event in @events {
    if event is :offered(offer) | :booked(offer) {
      is_qualified(@rota.pilots, offer.pilot, offer.job)
    }
  }
  // Offers are numbered, and no two that are open have the same id.
  claim every offer in @open { is_one_of_first(offer.id, @run_id, @offers_made) }
  claim every later in 0..@open.size {
    every earlier in 0..later { @open[earlier].id != @open[later].id }
  }
  // A pilot has one open offer at most, and would be rested for it.
  claim every later in 0..@open.size {
    every earlier in 0..later { @open[earlier].pilot != @open[later].pilot }
  }
  claim every offer in @open {
    is_rested(@schedule.bookings, offer.pilot, offer.search.job, @rules.rest)
  }
  // A visit has one search at most, and none once it has a pilot.
  claim every later in 0..@open.size {
    every earlier in 0..later {
      are_separate_visits(@open[earlier].search.job, @open[later].search.job)
    }
  }
  claim are_all_separate(@waiting)
  claim every offer in @open { has_no_pilot(@schedule.bookings, offer.search.job) }
  claim every search in @waiting {
    has_no_pilot(@schedule.bookings, search.job) and has_no_offer(@open, search.job)
  }
  // No ship is lost, or settled twice: a search ends just when an event says how it ended.
  claim every pub method except [arrive, apply, take_events] {
    every job: Job { @arrivals_of(job) == (old self).arrivals_of(job) }
  }
  // An offer opens just when an event says so, and closes just when an event says why.
  claim every pub method except [take_events] {
    every offer: Offer { @unannounced(offer) == (old self).unannounced(offer) }
  }
  // An event stays until it's taken.
  claim every pub method except [take_events] { (old @events).is_prefix_of(@events) }
  // The numbering of offers never starts again.
  claim every pub method { @run_id == old @run_id and @offers_made >= old @offers_made }
  // A job only counts as reported once it has been.
  claim every pub method except [check_pilot] { identical(@doubted, old @doubted) }
  // Only a reply, a saved booking or a release changes the rota.
  claim every pub method except [hear_replies, restore, apply] { @rota.pilots == old @rota.pilots }
  // Only those and an extension change the schedule.
  claim every pub method except [hear_replies, restore, apply, extend] {
    @schedule.bookings == old @schedule.bookings
  }

pub fn booking_for(offer: Offer, rest: Rest) -> Booking {
  Booking { offer: offer.offer, pilot: offer.pilot, job: offer.job, rest }
}

// Offer ids begin with `run_id`, which has to differ from run to run.
pub fn Dispatcher.new(rules: Rules, take rota: Rota, run_id: Str) -> Dispatcher {
  Dispatcher { rules, rota, run_id }
}

// Takes a booking or an extension from an earlier run. Returns false if it conflicts with one
// that's been taken.
pub fn Dispatcher.restore(edit self, booking: Booking) -> Bool {
  // The booking could otherwise get in the way of an open offer.
  proved require @is_starting()
  claim not @is_searching() and @events == old @events
  claim if result and booking.is_extended {
    @schedule.bookings == with_extension(old @schedule.bookings, booking)
      and @rota.pilots == old @rota.pilots
  } else if result {
    @schedule.bookings == old @schedule.bookings + [booking]
      and @rota.is_after_turn_of(booking.pilot, old @rota)
  }

  if booking.is_extended { return @schedule.extend(booking) }
  if not @schedule.book(booking) { return false }
  @rota.send_to_back(booking.pilot)
  true
}

// Reports a booking whose pilot doesn't fit the roster, unless this run already has.
pub fn Dispatcher.check_pilot(edit self, booking: Booking, now: Moment) {
  // It's in doubt just if its job isn't over, and the roster doesn't qualify its pilot for it.
  claim if now < booking.job.end
      and not is_qualified(@rota.pilots, booking.pilot, booking.job)
      and not (old @doubted).has(booking.job.id) {
    (any reason: DoubtReason { @events == old @events + [in_doubt(booking, reason)] })
      and every id: Text {
        @doubted.has(id) == (id == booking.job.id or (old @doubted).has(id))
      }
  } else {
    @events == old @events and @doubted == old @doubted
  }

  claim identical(self, Dispatcher { ..old self, events: @events, doubted: @doubted })

  if now < booking.job.end and @reason_to_doubt(booking) is some(reason) {
    if @doubted.add(booking.job.id) { @events.push(in_doubt(booking, reason)) }
  }
}

fn Dispatcher.reason_to_doubt(self, booking: Booking) -> DoubtReason? {
  pilot = @rota.pilots.first_where(pilot => pilot.name == booking.pilot) else return :not_on_roster
  if pilot.is_qualified_for(booking.job) { none } else { :not_qualified }
}

fn in_doubt(booking: Booking, reason: DoubtReason) -> Event {
  :booking_in_doubt(Doubt { offer: booking.offer, pilot: booking.pilot, job: booking.job, reason })
}

// Returns what has happened since the last call.
pub fn Dispatcher.take_events(edit self) -> List<Event> {
  claim result == old @events and identical(self, Dispatcher { ..old self, events: [] })

  replace(edit @events, [])
}

pub fn Dispatcher.is_searching(self) -> Bool { not (@open.is_empty() and @waiting.is_empty()) }

pub fn Dispatcher.open_offer_ids(self) -> List<Text> { @open.map(offer => offer.id) }

// ## Finding a known job

pub fn Dispatcher.booking_of(self, id: Str) -> Booking? { @schedule.booking_of(id) }

// Returns the job that's booked or being searched for under this id.
pub fn Dispatcher.job_with(self, id: Str) -> Job? {
  claim (result is not none) == @has_id(id)

  @booking_of(id)?.job else @job_searched_for(search => search.job.id == id)
}

// Returns a known job that has the visit's id, or its ship at an overlapping time.
fn Dispatcher.same_visit(self, visit: Visit) -> Job? {
  claim (result is none) == @is_new_visit(visit.job)

  @schedule.same_visit(visit.job) else @job_searched_for(search => search.is_for(visit))
}

// As `same_visit`, but leaves out the job that has the visit's own id.
fn Dispatcher.other_visit(self, visit: Visit) -> Job? {
  claim (result is none) == @has_no_other_visit(visit.job)

  @schedule.other_visit(visit.job)
    else @job_searched_for(search => search.job.id != visit.job.id and search.is_for(visit))
}

// Returns the job of the first search that matches, starting with those that have an open offer.
fn Dispatcher.job_searched_for(self, matches: fn(Search) -> Bool) -> Job? {
  @open.first_where(offer => matches(offer.search))?.search.job
    else @waiting.first_where(matches)?.job
}

fn Visit.new(take job: Job) -> Visit { Visit { ship: ship_key(job.ship), job } }

// Whether a second search, for this visit, could put two pilots on one ship.
fn Search.is_for(self, visit: Visit) -> Bool {
  @job.id == visit.job.id or (@ship == visit.ship and not @job.is_apart_from(visit.job, 0s))
}

// Whether it differs from `was` in its times and nothing else, as a move has to.
fn Visit.has_only_new_times(self, was: Job) -> Bool {
  (@job.id, @job.class) == (was.id, was.class)
    and (@job.start, @job.end) != (was.start, was.end)
    and @ship == ship_key(was.ship)
}

// ## Arrivals

// Starts a search, unless that visit of the ship already has a search or a pilot.
pub fn Dispatcher.arrive(edit self, job: Job) {
  claim every other: Job {
    @arrivals_of(other) == (old self).arrivals_of(other) + if other == job { 1 } else { 0 }
  }

  claim if (old self).is_new_visit(job) {
    @events == old @events and @waiting.any(search => search.job == job and search.asked.is_empty())
  } else {
    identical(@waiting, old @waiting)
  }

  visit = Visit(job)
  known = @same_visit(visit) else return @begin_search(visit)
  @events.push(
    if job.is_repeat_of(known) { :repeated(Repeat { job }) } else { :clashed(Clash { job, known }) }
  )
}

fn Dispatcher.begin_search(edit self, take visit: Visit, released_pilot: Name? = none) {
  proved require @is_new_visit(visit.job)

  Visit { job, ship } = take visit
  var search = Search { job, ship, released_pilot }

  // A later line that's read with this one may free a pilot. Had the lines come apart, this search
  // would be over by then, so it still mustn't get another line rejected.
  search.had_nobody = @first_candidate(@rota.pilots, search) is none
  @queue(search)
}

fn Dispatcher.queue(edit self, take search: Search) {
  proved require @is_new_visit(search.job)
  claim @has_taken_on(old self, old search.job)
  claim identical(self, Dispatcher { ..old self, waiting: @waiting })
  claim @is_waiting(old search)
  claim every other: Search {
    if (old self).is_waiting(other) { @is_waiting(other) }
  }

  place = @waiting.partition_point(other => other.job.start <= search.job.start)
  @waiting.insert(place, search)
}

// ## Dead ends
//
// A search is a dead end if nobody has been asked, and nobody can be. It waits for the next round
// of offers, in case a line that's read with it frees a pilot. But it's given up at once if it
// would get a later line rejected.

// Call this before an arrival of `job`, or an extension to it.
pub fn Dispatcher.give_up_dead_ends_blocking(edit self, job: Job, now: Moment) {
  // No dead end is left in the job's way, and no other search is given up.
  claim every search in @waiting {
    are_separate_visits(search.job, job) or not @is_dead_end(search, now)
  }

  claim @has_only_lost_dead_ends(old self, now)

  visit = Visit(job)
  @give_up_dead_ends(now, search => search.is_for(visit))
}

// Call this before a move to `job`. The search that's being moved is spared, unless the move would
// be rejected for its details or as too late.
pub fn Dispatcher.give_up_dead_ends_blocking_move(edit self, job: Job, now: Moment) {
  claim @has_only_lost_dead_ends(old self, now)

  visit = Visit(job)
  @give_up_dead_ends(now, search => {
    search.is_for(visit) and not (visit.has_only_new_times(search.job) and now < job.start)
  })
}

fn Dispatcher.give_up_dead_ends(edit self, now: Moment, is_in_way: fn(Search) -> Bool) {
  claim every search in @waiting { not (is_in_way(search) and @is_dead_end(search, now)) }
  claim @has_only_lost_dead_ends(old self, now) and @accounts_for(old self)

  loop {
    place = @waiting.find_where(search => is_in_way(search) and @has_nobody_to_ask(search, now))
      else return
    search = @waiting.remove(place)
    @give_up(
      search.job,
      if search.job.start <= now { :too_late } else { @why_nobody_is_left(search) },
    )
  }
}

fn Dispatcher.has_nobody_to_ask(self, search: Search, now: Moment) -> Bool {
  search.asked.is_empty()
    and (search.job.start <= now
      or search.had_nobody
      or @first_candidate(@rota.pilots, search) is none)
}

// ## Moves and cancels

// Returns the event that rejects a move, if it repeats or clashes. `was` is the job that its id
// has.
pub fn Dispatcher.objection_to_move(self, job: Job, was: Job) -> Event? {
  // A move is let through just if it has new times for the same ship and class, and those leave the
  // ship's other visits alone.
  claim if result is none { @has_no_other_visit(job) }
  claim if job.id == was.id {
    (result is none)
      == ((job.start, job.end) != (was.start, was.end)
        and ship_key(job.ship) == ship_key(was.ship)
        and job.class == was.class
        and @has_no_other_visit(job))
  }

  claim result is none | some(:repeated(_) | :clashed(_))

  if job.is_repeat_of(was) { return :repeated(Repeat { job }) }

  visit = Visit(job)
  known = if visit.has_only_new_times(was) { try @other_visit(visit) } else { was }
  :clashed(Clash { job, known })
}

// Ends what the id has, and for a move starts a fresh search. A booking's release has to be saved
// first.
pub fn Dispatcher.apply(edit self, change: Change) {
  // A booking mustn't be released while its own event is still to be carried out.
  proved require every event in @events { event is not :booked(_) }
  proved require @has_id(change.id())
  proved require if change is :move(job) { @has_no_other_visit(job) }

  // The id is left with no booking, and no offer that a late reply could accept. The others keep
  // theirs, and their searches.
  claim @schedule.bookings
    == (old @schedule.bookings).filter(booking => booking.job.id != change.id())
  claim identical(@open, (old @open).filter(offer => offer.search.job.id != change.id()))
  claim every search in old @waiting { search.job.id == change.id() or @is_waiting(search) }
  claim every job: Job {
    job.id == change.id() or @arrivals_of(job) == (old self).arrivals_of(job)
  }

  // The one booking that it may release is the one that the caller was shown.
  claim before Schedule.release(_, released) { (old self).booking_of(change.id()) == released }

  // A released pilot gets their turn back, and counts as first for the moved job.
  claim if (old self).booking_of(change.id()) is some(booking) {
    @events.has(:released(booking.summary()))
      and @rota.follows(@schedule.bookings)
      and if change is :move(job) {
        @waiting.any(search => search.job == job and search.released_pilot == booking.pilot)
      }
  } else {
    @rota.pilots == old @rota.pilots
  }

  // An event says so, and only a move starts another search.
  claim match change {
    :move(job) => @events.last() is some(:moved(move))
      and move.job == job
      and @waiting.any(search => search.job == job and search.asked.is_empty())
    :cancel(id) =>
      @events.last() is some(:canceled(canceled)) and canceled.job.id == id and not @has_id(id)
  }

  (was, released_pilot) = @end_visit(change.id())
  match change {
    :move(job) => {
      @events.push(:moved(Move { job, was }))
      @begin_search(Visit(job), released_pilot)
    }
    :cancel(_) => @events.push(:canceled(Cancellation { job: was }))
  }
}

// Returns the id's job, and any pilot who was released from it, now or as its search began.
fn Dispatcher.end_visit(edit self, id: Str) -> (Job, Name?) {
  proved require @has_id(id) and every event in @events { event is not :booked(_) }
  claim result.0.id == id and (old @events).is_prefix_of(@events)
  claim every job: Job {
    job.id == id or @arrivals_of(job) == (old self).arrivals_of(job)
  }

  claim every offer: Offer { @unannounced(offer) == (old self).unannounced(offer) }
  claim @schedule.bookings == (old @schedule.bookings).filter(booking => booking.job.id != id)
  claim identical(@open, (old @open).filter(offer => offer.search.job.id != id))
  claim identical(@waiting, (old @waiting).filter(search => search.job.id != id))

  if @booking_of(id) is some(booking) {
    proof filter_all(@open, offer => offer.search.job.id != id)
    proof filter_all(@waiting, search => search.job.id != id)
    @schedule.release(booking)
    @rota.rebuild(@schedule.bookings)
    @events.push(:released(booking.summary()))
    (booking.job, booking.pilot)
  } else if @open.find_where(offer => offer.search.job.id == id) is some(place) {
    proof filter_out_one(@open, place, each => each.search.job.id != id)
    proof filter_all(@waiting, search => search.job.id != id)
    offer = @open.remove(place)
    @events.push(:withdrawn(offer.summary()))
    (offer.search.job, offer.search.released_pilot)
  } else {
    place = @waiting.find_where(search => search.job.id == id) else panic("the id is known")

    // The id has no open offer, so just this search goes.
    proof filter_all(@open, offer => offer.search.job.id != id)
    proof filter_out_one(@waiting, place, each => each.job.id != id)
    search = @waiting.remove(place)
    (search.job, search.released_pilot)
  }
}

// ## Extensions

// Returns what the booking's new end would run into. An open offer to its pilot doesn't count,
// since that can be withdrawn.
pub fn Dispatcher.objection_to_extension(self, longer: Booking) -> RefusalReason? {
  claim (result is none) == @has_room_for(longer)

  if @other_visit(Visit(longer.job)) is not none { return :ship_not_free }

  if @schedule.has_room_after(longer.pilot, longer.job, @rules.rest) {
    none
  } else {
    :pilot_not_free
  }
}

// Gives a booking its new end, which has to be saved first.
pub fn Dispatcher.extend(edit self, was: Booking, longer: Booking) {
  // A booking mustn't be extended while its own event is still to be carried out.
  proved require every event in @events { event is not :booked(_) }
  proved require @bookings().has(was) and longer.is_extension_of(was)
  proved require @has_room_for(longer) and longer.rest <= @rules.rest

  // Just that booking changes, and it keeps its place.
  claim @schedule.bookings == with_extension(old @schedule.bookings, longer)
  claim @events.has(extended(was, longer))

  // An offer is withdrawn just if its pilot would no longer be rested for it, and its search goes
  // on.
  claim identical(@open, (old @open).filter(offer => not offer.is_blocked_by(longer, @rules.rest)))
  claim every offer in old @open {
    if offer.is_blocked_by(longer, @rules.rest) {
      @events.has(:withdrawn(offer.summary())) and @is_waiting(offer.search)
    }
  }

  @events.push(extended(was, longer))
  @withdraw_offer_blocked_by(longer)
  prove every search in @waiting { are_separate_visits(longer.job, search.job) }
  prove every offer in @open { are_separate_visits(longer.job, offer.search.job) }
  was_extended = @schedule.extend(longer)
  if not was_extended { panic("an extension that has room can always be made") }
}

fn Dispatcher.withdraw_offer_blocked_by(edit self, longer: Booking) {
  proved require @has_no_other_visit(longer.job)
  claim @has_no_other_visit(longer.job) and @accounts_for(old self)
  claim identical(self, Dispatcher { ..old self, open: @open, waiting: @waiting, events: @events })
  claim every event in @events[old @events.size..] { event is :withdrawn(_) }
  claim identical(@open, (old @open).filter(offer => not offer.is_blocked_by(longer, @rules.rest)))
  claim every offer in old @open {
    if offer.is_blocked_by(longer, @rules.rest) {
      @events.has(:withdrawn(offer.summary())) and @is_waiting(offer.search)
    }
  }

  if @open.find_where(offer => offer.is_blocked_by(longer, @rules.rest)) is some(place) {
    proof filter_out_one(@open, place, each => not each.is_blocked_by(longer, @rules.rest))
    offer = @open.remove(place)
    @events.push(:withdrawn(offer.summary()))
    @queue(offer.search)
  } else {
    proof filter_all(@open, each => not each.is_blocked_by(longer, @rules.rest))
  }
}

fn extended(was: Booking, longer: Booking) -> Event {
  :extended(Extension { offer: was.offer, pilot: was.pilot, job: longer.job, was: was.job })
}

fn OpenOffer.is_blocked_by(self, booking: Booking, rest: Rest) -> Bool {
  @pilot == booking.pilot and not @search.job.is_apart_from(booking.job, rest)
}

// ## Making offers

// Offers each waiting job to its next pilot, or gives up on it if there's nobody left. It goes on
// waiting if all those who are left have another offer open.
pub fn Dispatcher.make_offers(edit self, now: Moment) {
  // No ship waits while a pilot could be asked, or once there's nobody left to wait for.
  claim every search in @waiting { @has_to_wait(search) }

  @end_searches(:too_late, job => job.start <= now)

  var idle = @rota.pilots.filter(pilot => not @open.any(offer => offer.pilot == pilot.name))
  searches = replace(edit @waiting, [])
  spec queued = searches
  spec before = self
  for at, search in take searches {
    invariant every job: Job {
      @arrivals_of(job) == before.arrivals_of(job) + queued[..at].count(each => each.job == job)
    }

    invariant @are_idle(idle) and @offers_made >= old @offers_made
    invariant every later in at..queued.size { @is_new_visit(queued[later].job) }

    @advance(search, edit idle)
  }
}

// `idle` has the pilots who have no open offer, in turn order.
fn Dispatcher.advance(edit self, take search: Search, edit idle: List<Pilot>) {
  proved require @is_new_visit(search.job) and @are_idle(idle)
  claim @has_taken_on(old self, old search.job) and @are_idle(idle)
  claim @offers_made >= old @offers_made
  claim every offer: Offer { @unannounced(offer) == (old self).unannounced(offer) }
  claim if every each in old @waiting { (old self).has_to_wait(each) } {
    every each in @waiting { @has_to_wait(each) }
  }

  // A ship is only given up if no pilot is left for it.
  claim if any pilot in old @rota.pilots { (old self).is_left_for(pilot, old search) } {
    every event in @events[old @events.size..] { event is :offered(_) }
  }

  if @next_in_turn(idle, search) is some(place) {
    @offer(search, idle.remove(place).name)
    proof idle_after_offer(@rota.pilots, old @open, @open[@open.size - 1], place)
  } else if @first_candidate(@rota.pilots, search) is not none {
    // It has a pilot to wait for, so from now on it blocks a line as any other search does.
    @waiting.push(Search { ..search, had_nobody: false })
  } else {
    @give_up(search.job, @why_nobody_is_left(search))
  }
}

// Returns the place in `idle` of the pilot to ask.
fn Dispatcher.next_in_turn(self, idle: [Pilot], search: Search) -> Int? {
  released = search.released_pilot else return @first_candidate(idle, search)
  idle.find_where(pilot => pilot.name == released and @is_candidate(pilot, search))
    else @first_candidate(idle, search)
}

fn Dispatcher.first_candidate(self, pilots: [Pilot], search: Search) -> Int? {
  claim result == pilots.find_where(pilot => @is_left_for(pilot, search))

  pilots.find_where(pilot => @is_candidate(pilot, search))
}

// Whether the pilot is qualified, free and rested, and hasn't been asked yet.
fn Dispatcher.is_candidate(self, pilot: Pilot, search: Search) -> Bool {
  pilot.is_qualified_for(search.job)
    and not search.asked.has(pilot.name)
    and @schedule.has_room(pilot.name, search.job, @rules.rest)
}

fn Dispatcher.offer(edit self, take search: Search, pilot: Name) {
  // A job is only offered to the first pilot in turn who is qualified, free and rested, and hasn't
  // been asked yet.
  proved require @is_next_in_turn(pilot, search)
  proved require @is_new_visit(search.job)

  // An id is never used again, so a late reply can't be taken for a reply to a newer offer.
  claim @open.last() is some(made) and not is_one_of_first(made.id, @run_id, old @offers_made)
  claim @offers_made == old @offers_made + 1
  claim @open.last() is some(made)
    and identical(@open, old @open + [made])
    and @events == old @events + [:offered(made.summary())]
    and made.pilot == pilot
    and made.search.job == old search.job
    and every name: Text {
      made.search.asked.has(name) == (name == pilot or (old search.asked).has(name))
    }

  claim identical(self, Dispatcher {
    ..old self,
    open: @open,
    events: @events,
    offers_made: @offers_made,
  })

  @offers_made += 1
  search.asked.add(pilot)
  offer = OpenOffer { id: "{@run_id}-{@offers_made}", pilot, search }
  proof next_id_is_new(offer.id, @run_id, old @offers_made)
  @events.push(:offered(offer.summary()))
  @open.push(offer)
}

fn OpenOffer.summary(self) -> Offer { Offer { offer: @id, pilot: @pilot, job: @search.job } }

fn Dispatcher.why_nobody_is_left(self, search: Search) -> UnfilledReason {
  if not search.asked.is_empty() { return :nobody_accepted }
  is_anyone_qualified = @rota.pilots.any(pilot => pilot.is_qualified_for(search.job))
  if is_anyone_qualified { :nobody_free } else { :nobody_qualified }
}

fn Dispatcher.give_up(edit self, job: Job, reason: UnfilledReason) {
  @events.push(:unfilled(Unfilled { reason, job }))
}

// ## Open offers

// Starts the pilot's time to reply, now that the paging service has taken the offer.
pub fn Dispatcher.start_clock(edit self, id: Str, now: MonotonicTime) {
  edit offer = @open.first_where(offer => offer.id == id) else return
  offer.deadline = now + @rules.offer_time
}

// Passes over a pilot whom the paging service can't page.
pub fn Dispatcher.skip_unreachable(edit self, id: Str) {
  claim if old @open.is_empty() { identical(self, old self) }

  // The search goes on.
  claim every offer in old @open {
    if offer.id == id { @is_waiting(offer.search) }
  }

  offer = @close(id) else return
  @events.push(:unreachable(offer.summary()))
  @queue(offer.search)
}

// `replies` has all that had come by `as_of`. An offer expires only here, once it's known to have
// had no reply in time, so an outage of the paging service costs nobody their turn.
pub fn Dispatcher.hear_replies(edit self, replies: [Reply], as_of: MonotonicTime, now: Moment) {
  // In particular, an accepted offer can always be booked.
  claim never panics

  // No reply or deadline is overlooked.
  claim every reply in replies { Dispatcher.hear(reply: reply) called }
  claim Dispatcher.expire(as_of: as_of) called

  // A pilot is only booked for an offer that was still open, and that they accepted.
  claim every event in @events[old @events.size..] {
    if event is :booked(offer) { was_accepted(offer, old @open, replies) }
  }

  @end_searches(:too_late, job => job.start <= now)
  for reply in replies {
    invariant every offer in @open { (old @open).any(each => each.summary() == offer.summary()) }
    invariant every event in @events[old @events.size..] {
      if event is :booked(offer) { was_accepted(offer, old @open, replies) }
    }

    invariant every job: Job { @arrivals_of(job) == (old self).arrivals_of(job) }
    invariant every offer: Offer { @unannounced(offer) == (old self).unannounced(offer) }

    @hear(reply)
  }

  @expire(as_of)
}

fn Dispatcher.expire(edit self, as_of: MonotonicTime) {
  claim @accounts_for(old self)
  claim every event in @events[old @events.size..] { event is :expired(_) }

  // An offer expires just when its deadline has come, and the search goes on.
  claim identical(@open, (old @open).filter(offer => not is_overdue(offer, as_of)))
  claim every offer in old @open {
    if is_overdue(offer, as_of) { @is_waiting(offer.search) }
  }

  expired = take_where(edit @open, offer => offer.deadline is some(due) and due <= as_of)
  prove every later in 0..expired.size {
    every earlier in 0..later {
      are_separate_visits(expired[earlier].search.job, expired[later].search.job)
    }
  }

  spec before = self
  for at, offer in expired {
    invariant before.events.is_prefix_of(@events)
    invariant every job: Job {
      @arrivals_of(job)
        == before.arrivals_of(job) + expired[..at].count(each => each.search.job == job)
    }

    invariant every other: Offer {
      @unannounced(other)
        == before.unannounced(other) + expired[..at].count(each => each.summary() == other)
    }

    invariant every done in expired[..at] { @is_waiting(done.search) }
    invariant every later in at..expired.size { @is_new_visit(expired[later].search.job) }

    @events.push(:expired(offer.summary()))
    @queue(offer.search)
  }
}

fn Dispatcher.hear(edit self, reply: Reply) {
  // A reply to an offer that's no longer open changes nothing.
  claim if not (old @open).any(offer => offer.id == reply.offer) { identical(self, old self) }

  claim @accounts_for(old self)
  claim every offer in @open { (old @open).any(each => each.summary() == offer.summary()) }
  claim every event in @events[old @events.size..] {
    if event is :booked(offer) { was_accepted(offer, old @open, [reply]) }
  }

  // Accepting an open offer books it, and sends that pilot to the back of the rota. Declining it
  // costs them nothing, and the search goes on.
  claim every offer in old @open {
    if offer.id == reply.offer {
      match reply.answer {
        :accepted => @events == old @events + [:booked(offer.summary())]
          and @schedule.bookings
            == old @schedule.bookings + [booking_for(offer.summary(), @rules.rest)]
          and @rota.is_after_turn_of(offer.pilot, old @rota)
        :declined => @events == old @events + [:declined(offer.summary())]
          and @schedule.bookings == old @schedule.bookings
          and @rota.pilots == old @rota.pilots
          and @is_waiting(offer.search)
      }
    }
  }

  offer = @close(reply.offer) else return
  match reply.answer {
    :accepted => @book(offer.summary())
    :declined => {
      @events.push(:declined(offer.summary()))
      @queue(offer.search)
    }
  }
}

fn Dispatcher.close(edit self, id: Str) -> OpenOffer? {
  claim if result is some(offer) {
    @is_new_visit(offer.search.job) and @is_free_for(offer.pilot, offer.search.job)
  }

  @open.remove(try @open.find_where(offer => offer.id == id))
}

fn Dispatcher.book(edit self, offer: Offer) {
  proved require @is_new_visit(offer.job) and @is_free_for(offer.pilot, offer.job)
  proved require is_qualified(@rota.pilots, offer.pilot, offer.job)

  was_booked = @schedule.book(booking_for(offer, @rules.rest))
  if not was_booked { panic("an open offer can always be booked") }
  @rota.send_to_back(offer.pilot)
  @events.push(:booked(offer))
}

// ## Ending searches

pub fn Dispatcher.shut_down(edit self) {
  // Every open offer is withdrawn, and every ship that's still without a pilot is reported.
  claim @open.is_empty() and @waiting.is_empty()
  claim every offer in old @open {
    @events.has(:withdrawn(Offer { offer: offer.id, pilot: offer.pilot, job: offer.search.job }))
      and @events.has(:unfilled(Unfilled { reason: :shutdown, job: offer.search.job }))
  }

  claim every search in old @waiting {
    @events.has(:unfilled(Unfilled { reason: :shutdown, job: search.job }))
  }

  @end_searches(:shutdown, _ => true)
}

// Gives up on each job that `is_over`, and withdraws its offer if one is open.
fn Dispatcher.end_searches(edit self, reason: UnfilledReason, is_over: fn(Job) -> Bool) {
  claim @accounts_for(old self)
  claim every event in @events[old @events.size..] { event is :withdrawn(_) | :unfilled(_) }
  claim identical(@open, (old @open).filter(offer => not is_over(offer.search.job)))
  claim identical(@waiting, (old @waiting).filter(search => not is_over(search.job)))
  claim every offer in old @open {
    if is_over(offer.search.job) {
      @events.has(:withdrawn(offer.summary()))
        and @events.has(:unfilled(Unfilled { reason, job: offer.search.job }))
    }
  }

  claim every search in old @waiting {
    if is_over(search.job) { @events.has(:unfilled(Unfilled { reason, job: search.job })) }
  }

  withdrawn = take_where(edit @open, offer => is_over(offer.search.job))
  ended = take_where(edit @waiting, search => is_over(search.job))

  // What was taken out makes up the difference. The proof is slow without these two steps.
  prove every job: Job {
    (old self).arrivals_of(job)
      == @arrivals_of(job)
        + withdrawn.count(each => each.search.job == job)
        + ended.count(each => each.job == job)
  }

  // The same goes for the offers.
  prove every other: Offer {
    (old self).unannounced(other)
      == @unannounced(other) + withdrawn.count(each => each.summary() == other)
  }

  spec before = self
  for at, offer in withdrawn {
    invariant before.events.is_prefix_of(@events)
    invariant every job: Job {
      @arrivals_of(job)
        == before.arrivals_of(job) + withdrawn[..at].count(each => each.search.job == job)
    }

    invariant every other: Offer {
      @unannounced(other)
        == before.unannounced(other) + withdrawn[..at].count(each => each.summary() == other)
    }

    invariant every done in withdrawn[..at] {
      @events.has(:withdrawn(done.summary()))
        and @events.has(:unfilled(Unfilled { reason, job: done.search.job }))
    }

    @events.push(:withdrawn(offer.summary()))
    @give_up(offer.search.job, reason)
  }

  spec between = self
  for at, search in ended {
    invariant between.events.is_prefix_of(@events)
    invariant every job: Job {
      @arrivals_of(job) == between.arrivals_of(job) + ended[..at].count(each => each.job == job)
    }

    invariant every other: Offer { @unannounced(other) == between.unannounced(other) }
    invariant every done in ended[..at] {
      @events.has(:unfilled(Unfilled { reason, job: done.job }))
    }

    @give_up(search.job, reason)
  }
}

// Removes the items that match, and returns them.
fn take_where<T: Copy + Owned>(edit items: List<T>, matches: fn(T) -> Bool) -> List<T> {
  taken = items.filter(matches)
  items.retain(item => not matches(item))
  taken
}
