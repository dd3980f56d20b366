part of booking

// All of the topic is taught or planned.
spec fn has_all_minutes(table: Timetable, id: Int) -> Bool {
  0 <= id < table.term.topics.size and minutes_owed(table.term, id, visits(table.lessons, id)) <= 0
}

spec fn Pass.has_not_touched(self, id: Int) -> Bool {
  visits(@timetable.lessons, id) == taught_visits(@timetable.term.lessons, id)
    and not is_named(@left_out, id)
}

spec fn Pass.has_settled(self, id: Int) -> Bool {
  is_complete(@timetable.term, @timetable.lessons, id) != is_named(@left_out, id)
}

// The topic has been named, with a true reason, if it isn't complete, and nothing else has.
spec fn settles(id: TopicId, before: Pass, after: Pass) -> Bool {
  if is_complete(after.timetable.term, after.timetable.lessons, id) {
    return after.left_out == before.left_out
  }

  after.left_out.last() is some(named)
    and named.topic == id
    and is_true_reason(after.timetable.term, after.timetable.lessons, named)
    and after.left_out == before.left_out + [named]
}

proof fn chains_extend(term: Term, id: TopicId, base: TopicId) {
  require id < term.topics.size
  require any earlier in term.topics[id].prerequisites {
    earlier == base or builds_on(term, earlier, base)
  }

  claim builds_on(term, id, base)

  prove every earlier in term.topics[id].prerequisites {
    if earlier == base { builds_on(term, id, base) }
  } by {
    chain_is_found(term, id, base, Steps { count: 1 })
  }

  prove every earlier in term.topics[id].prerequisites {
    every steps: Steps {
      if builds_on_within(term, earlier, base, steps.count) { builds_on(term, id, base) }
    }
  } by {
    chain_is_found(term, id, base, Steps { count: steps.count + 1 })
  }
}

proof fn chain_is_found(term: Term, id: TopicId, base: TopicId, steps: Steps) {
  claim if builds_on_within(term, id, base, steps.count) { builds_on(term, id, base) }
}
