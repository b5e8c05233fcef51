import ./helpers { day, sample_case, sample_town, session }
import ./town { HeardCase, Minute, Session }

fn at(date: Str, start: Minute) -> Placement { :proposed(Slot { day: day(date), start }) }

// Both cases take half an hour, and are related if `group` is 0.
fn accepts(group: Size, first: Placement, second: Placement) -> Bool {
  cases = [sample_case("A", 0), sample_case("B", group)].map(case => Case { ..case, length: 30 })
  is_sound(sample_town(cases), day("2027-01-07"), [first, second])
}

test "the audit accepts a fair calendar" {
  expect accepts(each(0, 1), at("2027-01-26", 20 * 60 + 30), at("2027-01-26", 20 * 60))
  expect accepts(1, at("2027-01-26", 19 * 60), each(at("2027-02-09", 19 * 60), :left_off))
}

test "the audit rejects a hearing that's late, outside a meeting or on top of another" {
  expect not accepts(1, at("2027-03-23", 19 * 60), :left_off)
  expect not accepts(1, at("2027-01-27", 19 * 60), :left_off)
  expect not accepts(1, at("2027-01-26", each(18 * 60 + 59, 20 * 60 + 31)), :left_off)
  expect not accepts(1, at("2027-01-26", 19 * 60), at("2027-01-26", 19 * 60 + 29))
}

test "the audit rejects related cases that are apart" {
  second = each(at("2027-01-26", 19 * 60 + 31), at("2027-02-09", 19 * 60 + 30), :left_off)
  expect not accepts(0, at("2027-01-26", 19 * 60), second)
}

// Three cases of half an hour on January 26, which start this many minutes after 7 pm.
fn accepts_three(groups: [Size; 3], minutes: [Int; 3]) -> Bool {
  cases = List.filled_by(3, n => Case { ..sample_case("{n}", groups[n]), length: 30 })
  placements = minutes.map(after => at("2027-01-26", Minute(19 * 60 + after)))
  is_sound(sample_town(cases), day("2027-01-07"), placements)
}

test "the audit rejects a pause or a stranger between related cases, in any order" {
  expect accepts_three([0, 0, 0], each([0, 30, 60], [70, 10, 40]))
  expect not accepts_three([0, 0, 0], each([0, 30, 61], [0, 31, 61], [70, 0, 40]))
  expect not accepts_three([0, 1, 0], [0, 30, 60])
}

test "the audit rejects a hearing on top of an advertised one" {
  slot = Slot { day: day("2027-01-26"), start: 19 * 60 }
  town =
    sample_town([Case { ..sample_case("A", 0), sessions: [Session { slot }] }, sample_case("B", 1)])
  expect is_sound(town, day("2027-01-07"), [:advertised(slot), at("2027-01-26", 20 * 60)])
  expect not is_sound(town, day("2027-01-07"), [:advertised(slot), at("2027-01-26", 20 * 60 - 1)])
}

test "the audit rejects a hearing that's proposed for a day gone by" {
  town = sample_town([Case { ..sample_case("A", 0), notices: [] }])
  expect is_sound(town, day("2027-01-26"), [at("2027-01-26", 19 * 60)])
  expect not is_sound(town, day("2027-01-27"), [at("2027-01-26", 19 * 60)])
}

test "the audit rejects a hearing on top of a session that's off the agenda" {
  (first, later) = (session("2027-01-26", 19 * 60), session("2027-02-09", 19 * 60))
  var town = sample_town([
    Case { ..sample_case("A", 0), sessions: [first, later], length: 30 },
    Case { ..sample_case("B", 1), notices: [], length: 30 },
  ])
  town.heard = [HeardCase { group: 2, length: 30, sessions: [session("2027-01-26", 20 * 60)] }]
  minutes = each(29, 30, 31, 89, 90)
  proposed = at("2027-01-26", Minute(19 * 60 + minutes))
  expect is_sound(town, first.slot.day, [:advertised(later.slot), proposed]) == (minutes is 30 | 90)
}
