# Notes

## Open questions
- **Can an arrival be moved or canceled?** The spec doesn't say, so it can't. A second line with
  the same id and other details is rejected, and the first one stands.
- **Is a ship still worth offering once its job should have started?** Taken as no: its times are
  then wrong, and rest can't be worked out from them. It's reported unfilled, and can be sent again
  with new times.
- **Must the rules hold across a restart?** Taken as yes, so bookings are kept in a file.

## Rules that must always hold
1. No pilot has two jobs that overlap, however late an acceptance comes.
2. No ship has two pilots.
3. Nobody is given work that cuts into their rest, before or after another job.
4. A job is offered to the first pilot in the rota who is qualified, free and rested, and goes to
   the next if it's declined or expires.
5. A job that a pilot has been told is theirs is never forgotten, even after a crash.
6. On shutdown, every open offer is withdrawn and every ship without a pilot is reported.
