// Small books for a scene to start from.
import server/scenarios { TestClient }
import ../../share/money { Amount }
import ../entries { Entry }
import ./accounts { invited }
import ./actions { count, enter, open_book }
import ./dates { local }

// Beth is the bookkeeper, and Ann and Bo are staff.
pub data Cafe { beth: TestClient, ann: TestClient, ann_id: Text, bo: TestClient, bo_id: Text }

// The book is open, and has no lines.
pub fn open_cafe() -> Cafe {
  (beth, (ann, ann_id), (bo, bo_id)) = (open_book(), invited("Ann"), invited("Bo"))
  Cafe { beth, ann, ann_id, bo, bo_id }
}

// Tuesday's afternoon is £12.00 short, and its night is £1.00 over. On Wednesday, £20.00 of float
// has been added since the last count, so the drawer should hold £129.00.
pub fn tuesday() -> Cafe {
  cafe = open_cafe()
  Cafe { beth, ann, bo, .. } = cafe
  _ = enter(ann, "02-23 08:00", :count, 100)
  _ = enter(ann, "02-23 11:00", :takings, 60, "Morning")
  _ = enter(ann, "02-23 11:30", :payout(:cleaning), 10, "Windows")
  _ = enter(ann, "02-23 13:00", :count, 150)
  _ = enter(bo, "02-23 16:00", :banked, 30)
  _ = enter(bo, "02-23 17:00", :count, 108)
  _ = enter(bo, "02-24 08:00", :count, 109)
  _ = enter(beth, "02-24 09:00", :float_added, 20)
  cafe
}

// Ann's stretches on Tuesday are £0.20 short, £0.50 over and £15.00 short. Also returns the ids of
// the counts that end them.
pub fn four_counts() -> (Cafe, List<Text>) {
  cafe = open_cafe()
  Cafe { ann, ann_id, .. } = cafe
  _ = count(ann, "02-23 08:00", 100, [ann_id])
  counts: [(Str, Amount)] = [("10:00", 99.80), ("12:00", 100.30), ("17:00", 85.30)]
  ends = counts.map(((at, amount)) => count(ann, "02-23 {at}", amount, [ann_id]))
  (cafe, ends)
}

// Ann enters Monday's count on Tuesday as "just now", and corrects its date. Bo's Tuesday is then
// £10.00 short. Returns the bookkeeper.
pub fn mondays_count_entered_on_tuesday() -> TestClient {
  scenarios.wait(24h)
  Cafe { beth, ann, ann_id, bo, bo_id } = open_cafe()
  _ = count(ann, "03-01 08:00", 100, [])
  _ = count(bo, "03-02 08:00", 100, [])
  just_now = Entry { kind: :count, amount: 100, on_duty: [ann_id] }
  slip = ann.send(Server.entries.add(just_now))
  _ = ann.send(Server.entries.correct(slip, Entry { ..just_now, when: local("03-01 17:00") }))
  scenarios.wait(4h)
  _ = count(bo, "03-02 13:00", 90, [bo_id])
  beth
}
