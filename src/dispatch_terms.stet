// The terms that the dispatcher's claims use, and the lemmas behind them. None of this is built.
part of dispatch

// ## Visits

pub spec fn Dispatcher.bookings(self) -> [Booking] { @schedule.bookings }

// Whether it has no search, and no booking of its own to announce.
pub spec fn Dispatcher.is_starting(self) -> Bool {
  not @is_searching() and every event in @events { event is not :booked(_) }
}

spec fn are_all_separate(searches: [Search]) -> Bool {
  every later in 0..searches.size {
    every earlier in 0..later {
      are_separate_visits(searches[earlier].job, searches[later].job)
    }
  }
}

spec fn has_no_offer(open: [OpenOffer], job: Job) -> Bool {
  every offer in open { are_separate_visits(offer.search.job, job) }
}

// Whether this visit of a ship has no pilot, no open offer and no waiting search.
spec fn Dispatcher.is_new_visit(self, job: Job) -> Bool {
  has_no_pilot(@schedule.bookings, job)
    and has_no_offer(@open, job)
    and every search in @waiting { are_separate_visits(search.job, job) }
}

// Whether some job that's booked or being searched for has this id.
pub spec fn Dispatcher.has_id(self, id: Str) -> Bool {
  (any booking in @schedule.bookings { booking.job.id == id })
    or (any offer in @open { offer.search.job.id == id })
    or any search in @waiting { search.job.id == id }
}

// Whether this would be a new visit, but for what its own id has.
pub spec fn Dispatcher.has_no_other_visit(self, job: Job) -> Bool {
  (every booking in @schedule.bookings {
    booking.job.id == job.id or are_separate_visits(booking.job, job)
  })
    and (every offer in @open {
      offer.search.job.id == job.id or are_separate_visits(offer.search.job, job)
    })
    and every search in @waiting {
      search.job.id == job.id or are_separate_visits(search.job, job)
    }
}

// Whether an extended booking would leave its ship's other visits alone, and its pilot this run's
// rest.
pub spec fn Dispatcher.has_room_for(self, longer: Booking) -> Bool {
  @has_no_other_visit(longer.job)
    and is_rested_after(@schedule.bookings, longer.pilot, longer.job, @rules.rest)
}

// ## Whose turn it is

spec fn is_qualified(pilots: [Pilot], name: Str, job: Job) -> Bool {
  any pilot in pilots { pilot.name == name and pilot.classes.has(job.class) }
}

spec fn is_idle(open: [OpenOffer], pilot: Str) -> Bool {
  every offer in open { offer.pilot != pilot }
}

// Whether the pilot has no open offer, and would be rested for the job.
spec fn Dispatcher.is_free_for(self, pilot: Str, job: Job) -> Bool {
  is_idle(@open, pilot) and is_rested(@schedule.bookings, pilot, job, @rules.rest)
}

// Whether the pilot is qualified for the job, would be rested for it, and hasn't been asked yet.
spec fn Dispatcher.is_left_for(self, pilot: Pilot, search: Search) -> Bool {
  pilot.classes.has(search.job.class)
    and is_rested(@schedule.bookings, pilot.name, search.job, @rules.rest)
    and not search.asked.has(pilot.name)
}

spec fn Dispatcher.can_be_asked(self, pilot: Pilot, search: Search) -> Bool {
  @is_left_for(pilot, search) and is_idle(@open, pilot.name)
}

// A moved job's released pilot counts as first.
spec fn Dispatcher.is_next_in_turn(self, name: Str, search: Search) -> Bool {
  if any pilot in @rota.pilots {
    search.released_pilot == pilot.name and @can_be_asked(pilot, search)
  } {
    return search.released_pilot == name
  }

  @rota.pilots.first_where(pilot => @can_be_asked(pilot, search)) is some(next)
    and next.name == name
}

// Whether the search has nobody to ask now, but will have once another offer closes.
spec fn Dispatcher.has_to_wait(self, search: Search) -> Bool {
  (every pilot in @rota.pilots { not @can_be_asked(pilot, search) })
    and any pilot in @rota.pilots { @is_left_for(pilot, search) }
}

// Whether nobody has been asked, and it's too late, or no pilot is left for it or was when it
// began.
spec fn Dispatcher.is_dead_end(self, search: Search, now: Moment) -> Bool {
  search.asked.is_empty()
    and (search.job.start <= now
      or search.had_nobody
      or every pilot in @rota.pilots { not @is_left_for(pilot, search) })
}

// Whether the one change since `before` is that some dead ends have been reported as unfilled.
spec fn Dispatcher.has_only_lost_dead_ends(self, before: Dispatcher, now: Moment) -> Bool {
  identical(self, Dispatcher { ..before, waiting: @waiting, events: @events })
    and before.events.is_prefix_of(@events)
    and (every event in @events[before.events.size..] { event is :unfilled(_) })
    and every search in before.waiting { @is_waiting(search) or before.is_dead_end(search, now) }
}

// Whether `pilots` are just those who have no open offer, in turn order.
spec fn Dispatcher.are_idle(self, pilots: [Pilot]) -> Bool {
  pilots == @rota.pilots.filter(pilot => is_idle(@open, pilot.name))
}

// ## Offers and replies

// Whether `id` is that of one of a run's first `count` offers.
spec fn is_one_of_first(id: Str, run_id: Str, count: Int) -> Bool {
  any number: Int {
    number <= count and id.bytes == run_id.bytes + ['-'] + signed_decimal(number)
  }
}

// Whether the offer is one of `open`, and one of the replies accepts it.
spec fn was_accepted(offer: Offer, open: [OpenOffer], replies: [Reply]) -> Bool {
  open.any(each => each.summary() == offer)
    and replies.has(Reply { offer: offer.offer, answer: :accepted })
}

spec fn is_overdue(offer: OpenOffer, as_of: MonotonicTime) -> Bool {
  offer.deadline is some(due) and due <= as_of
}

// Whether that search is waiting, and knows just whom it has asked.
spec fn Dispatcher.is_waiting(self, search: Search) -> Bool {
  any each in @waiting { identical(each, search) }
}

// ## Accounting for every ship and offer

// Counts the job's searches, and the events that say what became of it.
spec fn Dispatcher.arrivals_of(self, job: Job) -> Int {
  @waiting.count(search => search.job == job)
    + @open.count(offer => offer.search.job == job)
    + @events.count(event => settles(event, job))
}

spec fn settles(event: Event, job: Job) -> Bool {
  match event {
    :booked(Offer { job: its, .. }) | :unfilled(Unfilled { job: its, .. }) => its == job
    :repeated(Repeat { job: its }) | :clashed(Clash { job: its, .. }) => its == job
    else => false
  }
}

// How many times the offer is open, less the openings in `events`, plus the closings. So it changes
// if an offer opens or closes with no event, or if there's an event and it doesn't.
spec fn Dispatcher.unannounced(self, offer: Offer) -> Int {
  @open.count(each => each.summary() == offer)
    - @events.count(event => event == :offered(offer))
    + @events.count(event => closes(event, offer))
}

spec fn closes(event: Event, offer: Offer) -> Bool {
  match event {
    :booked(its) | :declined(its) | :expired(its) | :unreachable(its) | :withdrawn(its) =>
      its == offer
    else => false
  }
}

// Whether no ship, offer or event has been lost since `before`.
spec fn Dispatcher.accounts_for(self, before: Dispatcher) -> Bool {
  before.events.is_prefix_of(@events)
    and (every job: Job { @arrivals_of(job) == before.arrivals_of(job) })
    and every offer: Offer { @unannounced(offer) == before.unannounced(offer) }
}

// Whether the one change to the ships since `before` is that `job` is now searched for or settled.
spec fn Dispatcher.has_taken_on(self, before: Dispatcher, job: Job) -> Bool {
  before.events.is_prefix_of(@events)
    and (every other: Job {
      @arrivals_of(other) == before.arrivals_of(other) + if other == job { 1 } else { 0 }
    })
    and every other: Job {
      if before.is_new_visit(other) and are_separate_visits(job, other) { @is_new_visit(other) }
    }
}

// ## Lemmas

// An offer takes its pilot out of the idle ones, and leaves the others in order.
proof fn idle_after_offer(pilots: [Pilot], open: [OpenOffer], offer: OpenOffer, place: Int) {
  spec idle = pilots.filter(pilot => is_idle(open, pilot.name))

  require rota.has_distinct_names(pilots)
  require 0 <= place < idle.size and idle[place].name == offer.pilot

  claim idle.without(place) == pilots.filter(pilot => is_idle(open + [offer], pilot.name))

  filter_twice(pilots, open, offer)
}

proof fn filter_twice(pilots: [Pilot], open: [OpenOffer], offer: OpenOffer) {
  claim pilots.filter(pilot => is_idle(open + [offer], pilot.name))
    == pilots.filter(pilot => is_idle(open, pilot.name)).filter(pilot => pilot.name != offer.pilot)

  if pilots.last() is some(last) { filter_twice(pilots[..pilots.size - 1], open, offer) }
}

proof fn next_id_is_new(id: Str, run_id: Str, count: Int) {
  require id.bytes == run_id.bytes + ['-'] + signed_decimal(count + 1)
  claim not is_one_of_first(id, run_id, count)
}

proof fn filter_out_one<T: Exact>(items: [T], place: Int, is_kept: fn(T) -> Bool) {
  require 0 <= place < items.size
  require every at, item in items { is_kept(item) == (at != place) }
  claim identical(items.filter(is_kept), items.without(place))
}
