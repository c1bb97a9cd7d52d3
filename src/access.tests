import calls { Seen }
import json
import server/access_test { Customer }
import server/scenarios { TestClient, anonymous }
import server/two_worlds
import ../share/ways { Way }
import ./entries { Entry }
import ./main { play }
import ./people
import ./questions
import ./sample
import ./settling
import ./support/accounts { invited, signed_in }
import ./support/actions {
  ask_about, close_month, dated, enter, open_book, records, seen, settle_as,
}
import ./support/dates { february }

with scenarios

// This finds each export by itself, and fails if staff can use one that's for the bookkeeper, or if
// someone who has left can use any. What's `:shared` is meant for all the staff.
test "each route keeps people apart" {
  set_time_limit(5m)
  access_test.run(with_open_book, set_up_users, [
    :shared("/_calls/reset/*"), :shared("/_calls/ledger/week"), :shared("/_calls/months/*"),
    :shared("/_calls/outlook/*"), :shared("/_calls/people/colleagues"),
    :shared("/_calls/summary/*"), :shared("/_calls/spreadsheet/*"),
  ])
}

// This plays a scene twice, changing only a secret, and fails if any route then sends an outsider
// something different.
test "only the bookkeeper can tell what someone's email address is" {
  set_time_limit(5m)
  two_worlds.run(play, worlds => {
    (beth, bo) = (open_book(), invited("Bo").0)
    _ = worlds.secretly_either(
      owner: beth,
      outsiders: [bo, anonymous()],
      () => beth.post_call(Server.people.invite("Ann", "ann@example.com", :staff)),
      () => beth.post_call(Server.people.invite("Ann", "amy@example.com", :staff)),
    )
    try_other_writes(bo)
  })
}

test "staff can't tell who was named as on duty at someone else's count" {
  set_time_limit(5m)
  two_worlds.run(with_open_book, worlds => {
    ((ann, ann_id), (bo, bo_id)) = (invited("Ann"), invited("Bo"))
    _ = enter(ann, "02-23 08:00", :count, 100)
    count = dated("02-23 17:00", :count, 90)
    _ = worlds.secretly_either(
      owner: ann,
      outsiders: [copy bo, anonymous()],
      () => ann.post_call(Server.entries.add(Entry { ..count, on_duty: [ann_id] })),
      () => ann.post_call(Server.entries.add(Entry { ..count, on_duty: [bo_id] })),
    )
    try_other_writes(bo)
  })
}

// Bo's count ends the stretch, so once Ann's has left it, the report joins her names with his.
test "nor can they once that count has been corrected, moved or struck out" {
  set_time_limit(5m)
  correction = each(
    none,
    some(dated("02-23 13:00", :count, 95)),
    some(dated("02-23 18:00", :count, 90)),
    some(dated("02-23 13:00", :takings, 90)),
  )

  two_worlds.run(with_open_book, worlds => {
    ((ann, ann_id), (bo, bo_id)) = (invited("Ann"), invited("Bo"))
    _ = enter(ann, "02-23 08:00", :count, 100)
    count = dated("02-23 13:00", :count, 90)
    added = worlds.secretly_either(
      owner: ann,
      outsiders: [copy bo, anonymous()],
      () => ann.post_call(Server.entries.add(Entry { ..count, on_duty: [ann_id] })),
      () => ann.post_call(Server.entries.add(Entry { ..count, on_duty: [bo_id] })),
    )
    _ = bo.send(Server.entries.add(Entry { ..dated("02-23 17:00", :count, 85), on_duty: [bo_id] }))
    id = json.decode<Text>(added.body)
    if correction is some(entry) {
      _ = ann.send(Server.entries.correct(id, entry))
    } else {
      ann.send(Server.entries.strike_out(id, ""))
    }

    guess_crew(bo, id, count, ann_id)
    try_other_writes(bo)
  })
}

test "nor can they tell who was named in its correction" {
  set_time_limit(5m)
  two_worlds.run(with_open_book, worlds => {
    ((ann, ann_id), (bo, bo_id)) = (invited("Ann"), invited("Bo"))
    _ = enter(ann, "02-23 08:00", :count, 100)
    count = dated("02-23 13:00", :count, 90)
    id = ann.send(Server.entries.add(count))
    corrected = worlds.secretly_either(
      owner: ann,
      outsiders: [copy bo, anonymous()],
      () => ann.post_call(Server.entries.correct(id, Entry { ..count, on_duty: [ann_id] })),
      () => ann.post_call(Server.entries.correct(id, Entry { ..count, on_duty: [ann_id, bo_id] })),
    )
    guess_crew(bo, json.decode<Text>(corrected.body), count, ann_id)
    try_other_writes(bo)
  })
}

test "staff can't tell whether someone else has been asked a question" {
  set_time_limit(5m)
  two_worlds.run(with_open_book, worlds => {
    (beth, (ann, ann_id), (bo, bo_id)) = (signed_in("beth"), invited("Ann"), invited("Bo"))
    _ = enter(ann, "02-23 08:00", :count, 100)
    short = enter(bo, "02-23 17:00", :count, 90)
    _ = ask_about(beth, short, bo_id, "Was it the milk?")
    asking = Server.questions.ask(seen(beth, [short]), ann_id, "Was it Bo?")
    _ = worlds.secretly(
      owner: beth,
      outsiders: [copy bo, anonymous()],
      () => beth.post_call(asking),
    )
    try_other_writes(bo)
  })
}

test "nor whether it has been answered" {
  set_time_limit(5m)
  two_worlds.run(with_open_book, worlds => {
    (beth, (ann, ann_id), (bo, _)) = (signed_in("beth"), invited("Ann"), invited("Bo"))
    _ = enter(ann, "02-23 08:00", :count, 100)
    id = ask_about(beth, enter(bo, "02-23 17:00", :count, 90), ann_id, "Was it Bo?")
    answering = Server.questions.answer(id, "It was")
    _ = worlds.secretly(
      owner: ann,
      outsiders: [copy bo, anonymous()],
      () => ann.post_call(answering),
    )
    expect bo.send(answering) fails e and e.kind is :not_found
    try_other_writes(bo)
  })
}

test "staff can't tell what a settlement's note says" {
  set_time_limit(5m)
  two_worlds.run(with_open_book, worlds => {
    (beth, ann) = (signed_in("beth"), invited("Ann").0)
    _ = enter(ann, "02-23 08:00", :count, 100)
    gaps = seen(beth, [enter(ann, "02-23 17:00", :count, 90)])
    _ = worlds.secretly_either(
      owner: beth,
      outsiders: [copy ann, anonymous()],
      () => beth.post_call(Server.settling.write_off(gaps, "Wrong change")),
      () => beth.post_call(Server.settling.write_off(gaps, "Watch Ann")),
    )
    undoing = Server.settling.undo(records(beth)[0].id)
    expect ann.send(undoing) fails e and e.kind is :forbidden
    try_other_writes(ann)
  })
}

// A correction that changes nothing has a refusal of its own, which mustn't confirm a guess.
fn guess_crew(outsider: TestClient, id: Text, count: Entry, guess: Text) {
  expect outsider.send(Server.entries.correct(id, Entry { ..count, on_duty: [guess] })) fails e
    and e.message == "You can only correct your own lines."
}

// two_worlds can't make up these calls by itself.
fn try_other_writes(outsider: TestClient) {
  _ = enter(outsider, "02-23 09:00", :takings, 5)
  expect close_month(outsider, february) fails e and e.kind is :forbidden
  expect outsider.send(Server.sample.load("UTC", "a-password")) fails e and e.kind is :forbidden
  expect outsider.send(Server.questions.ask(Seen.of([]), "", "Why?")) fails e
    and e.kind is :forbidden
  for way in Way.all {
    expect settle_as(outsider, way, []) fails e and e.kind is :forbidden
  }

  expect outsider.send(Server.sample.discard()) fails e and e.kind is :forbidden
}

fn with_open_book(scene: fn()) {
  play(() => {
    _ = open_book()
    scene()
  })
}

// This is called for each of two people, on one server.
fn set_up_users(name: Str) -> Customer {
  ((user, id), signed_out, beth) = (invited(name), invited("old-{name}").0, signed_in("beth"))
  expect signed_out.post("/_calls/sign_out", "").status() == 204
  first = user.send(Server.entries.add(Entry { kind: :takings, amount: 5, note: "From {name}" }))
  _ = user.send(Server.entries.correct(first, Entry { kind: :takings, amount: 6 }))
  hour = if name == access_test.names[0] { "03-01 07" } else { "03-01 08" }
  _ = enter(user, "{hour}:00", :count, 100)
  short = enter(user, "{hour}:10", :count, 90)
  answered = ask_about(beth, short, id, "Was it the milk, {name}?")
  user.send(Server.questions.answer(answered, "It wasn't, says {name}"))
  _ = ask_about(beth, short, id, "Was it the bread, {name}?")
  (leaver, leaver_id) = invited("left-{name}", :bookkeeper)
  settle_as(beth, :written_off, [enter(user, "{hour}:20", :count, 80)], "Wrong change by {name}")
  Customer {
    people: [user],
    staff: [copy beth],
    staff_only: [
      "/_calls/people/* except /_calls/people/colleagues",
      "/_calls/closing/*",
      "/_calls/sample/*",
      "/_calls/duty/*",
      "/_calls/ledger/leavers_lines",
      "/_calls/questions/ask",
      "/_calls/settling/*",
      "/_calls/book/open",
      "/_calls/book/time_zones",
    ],
    refused: [(signed_out, "/_calls/book/desk")],
    leavers: [(leaver, beth.new_call(Server.people.set_disabled(leaver_id, true)))],
  }
}
