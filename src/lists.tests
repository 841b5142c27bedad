import tasks
import server/scenarios { anonymous, kill, move_clock, start }
import ./children { NamedChild }
import ./helpers {
  School, enroll, invited, list_changed_message, listed_words, mark_week, parent_of, race, school,
  seen_list, signed_in,
}
import ./main { play }
import ./parents
import ./words

test "each child's next list follows from their own marks" with scenarios {
  play(() => {
    School { tess, ann, oaks, mia } = school()
    leo = enroll(tess, oaks, "Leo")
    mark_week(ann, mia, missed: ["bee", "cat"])
    mark_week(tess, leo, missed: [])
    expect listed_words(ann, mia) == ["bee", "cat", "dog"]
    expect listed_words(tess, leo) == ["dog", "eel", "fox"]
    mark_week(ann, mia, missed: ["dog"])
    expect listed_words(ann, mia) == ["dog", "ant", "eel"]
  })
}

test "when two parents and the teacher mark together, just one of them counts" with scenarios {
  set_time_limit(5m)
  (first, gap) = (each(0..3), each(0ms, 1ms, 4ms))
  play(() => {
    School { tess, ann, mia, .. } = school()
    (names, ticks) = (["ann", "bo", "tess"], ["ant", "bee", "cat"])
    seen = seen_list(ann, mia)
    markers = [ann, parent_of(tess, mia, "bo"), copy tess]
    saves = List.filled_by(3, i => markers[i].new_call(Server.lists.mark(seen, [ticks[i]])))
    replies = race(saves, first, gap)

    winner = replies.find_where(reply => reply.status() == 200) else panic("nobody marked it")
    expect replies.count(reply => reply.contains("{names[winner]} has already marked")) == 2
    saved = tess.send(Server.lists.past(mia))
    expect saved.size == 1 and saved[0].marked_by == names[winner]
    expect saved[0].marks.map(it => it.is_right) == List.filled_by(3, i => i == winner)
  })
}

test "if the server fails while two parents mark, just one counts, and no saved marks are lost"
    with scenarios {
  set_time_limit(5m)
  play(() => {
    School { tess, ann, mia, .. } = school()
    (seen, ticks) = (seen_list(ann, mia), ["ant", "bee"])
    markers = [ann, parent_of(tess, mia, "bo")].map(it => it.with_header("idempotency-key", "k1"))
    markings = List.filled_by(2, i => markers[i].new_call(Server.lists.mark(seen, [ticks[i]])))
    first_tries = simulate(() => tasks.map(markings, marking => marking.send()))

    // The page sends a save again if it may have been lost.
    statuses = tasks.map(markings, marking => marking.send().status())
    expect statuses.sorted() == [200, 400]
    for i, reply in first_tries {
      if reply.end is :status(200) { expect statuses[i] == 200 }
    }

    saved = tess.send(Server.lists.past(mia))
    expect saved.size == 1
    expect saved[0].marks.map(it => it.is_right) == [statuses[0] == 200, statuses[1] == 200, false]
  })
}

test "marks outlast a restart, and count once if they're sent again" with scenarios {
  play(() => {
    School { ann, mia, .. } = school()
    marking = Server.lists.mark(seen_list(ann, mia), ["ant"])
    ann.with_header("idempotency-key", "k1").send(marking)
    kill()
    start([])
    ann.with_header("idempotency-key", "k1").send(marking)
    expect ann.send(marking) fails e and e.message.starts_with("ann has already marked this list")
    expect ann.send(Server.lists.past(mia)).size == 1
    expect listed_words(ann, mia) == ["bee", "cat", "dog"]
  })
}

test "only the list that was set can be marked" with scenarios {
  play(() => {
    School { tess, ann, oaks, mia } = school()
    seen = seen_list(ann, mia)
    expect ann.send(Server.lists.mark(seen, ["hen"])) fails e
      and e.message == "One of those words isn't on this list."
    for number in [Int.min_value(), 0, 2] {
      expect ann.send(Server.lists.mark(Seen.of(OpenList { ..seen.value, number }), [])) fails e
        and e.message == list_changed_message
    }

    tess.send(Server.words.remove(oaks, ["bee"]))
    expect ann.send(Server.lists.mark(seen, ["ant"])) fails e and e.message == list_changed_message
    tess.send(Server.words.remove(oaks, ["ant", "cat", "dog", "eel", "fox", "gnu", "hen"]))
    expect ann.send(Server.lists.mark(seen_list(ann, mia), [])) fails e
      and e.message == "There are no words to mark."
  })
}

test "a list falls due, and then overdue, and can still be marked" with scenarios {
  play(() => {
    School { mia, .. } = school()
    steps: [(Duration, Timing)] = [(143h, :practicing), (2h, :due), (94h, :due), (2h, :overdue)]
    for (gap, timing) in steps {
      move_clock(gap)
      expect signed_in("ann").send(Server.lists.this_week(mia)).timing == timing
    }

    mark_week(signed_in("ann"), mia, missed: [])
    expect signed_in("ann").send(Server.lists.this_week(mia)).timing is :practicing
  })
}

test "nobody else can see or mark a child's lists" with scenarios {
  play(() => {
    School { tess, ann, oaks, mia } = school()
    marking = Server.lists.mark(seen_list(ann, mia), [])
    classmates_parent = parent_of(tess, enroll(tess, oaks, "Leo"), "bo")
    ann_id = copy tess.send(Server.children.families(oaks))[0].parents[0].id
    tess.send(Server.parents.remove(mia, ann_id))
    for other in [classmates_parent, invited("tom", :teacher).0, ann] {
      expect other.send(Server.lists.this_week(mia)) fails e and e.kind is :not_found
      expect other.send(Server.lists.past(mia)) fails e and e.kind is :not_found
      expect other.send(marking) fails e and e.kind is :not_found
      expect other.send(Server.lists.of_my_children()).all(week => week.child_name == "Leo")
    }

    expect anonymous().send(marking) fails e and e.kind is :signed_out
  })
}

test "a child who is removed takes their lists with them, and no others" with scenarios {
  play(() => {
    School { tess, ann, oaks, mia } = school()
    leo = enroll(tess, oaks, "Leo")
    mark_week(ann, mia, missed: [])
    mark_week(tess, leo, missed: [])
    tess.send(Server.children.remove(Seen.of(NamedChild { id: mia, name: "Mia" })))
    expect ann.send(Server.lists.past(mia)) fails e and e.kind is :not_found
    expect tess.send(Server.lists.past(leo)).size == 1
  })
}
