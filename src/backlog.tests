type FewRanks = Int where 0 <= it <= 2
type Step = add(FewRanks) | remove(u8) | take_next

test "a backlog agrees with a plain list in order of arrival" (steps: List<Step>) {
  var backlog = Backlog(), model = List<Ticket>()
  for number, step in steps {
    match step {
      :add(rank) => {
        ticket = Ticket { shopper: ShopperId(number), rank, waiting_since: Clock.monotonic() }
        backlog.add(ticket)
        model.push(ticket)
      }
      :remove(choice) => if not model.is_empty() {
        backlog.remove(model.remove(choice % model.size))
      }
      :take_next => {
        best = model.find_where(ticket => model.all(other => other.rank <= ticket.rank))
        expect backlog.next() == best.map(at => model.remove(at))
        if backlog.next() is some(ticket) { backlog.remove(ticket) }
      }
    }

    expect backlog.tickets().sorted_by(ticket => Int(ticket.shopper)) == model
  }
}
