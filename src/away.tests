import server/scenarios { TestClient, move_clock }
import ./house { housemate, march, organizer }
import ./main { play }

with scenarios

pub fn in_march(first: Int, last: Int) -> Trip {
  Trip { days: Span { first: march(first), last: march(last) } }
}

pub fn go_away(member: TestClient, first: Int, last: Int) {
  member.send(Server.away.add(in_march(first, last)))
}

fn own_trips(member: TestClient) -> List<ListedTrip> {
  member.send(Server.away.everyone()).filter(it => it.is_me).flat_map(it => it.trips)
}

pub fn change_first_trip(member: TestClient, first: Int, last: Int) {
  saved = copy own_trips(member)[0]
  _ = member.send(Server.away.change(saved.id, Edit.of(saved.trip, in_march(first, last))))
}

fn remove_first_trip(member: TestClient) {
  member.send(Server.away.remove(Seen.of(own_trips(member)[0])))
}

test "the house sees your trip, but not even an organizer can change it" {
  play(() => {
    (ann, bo) = (organizer(), housemate("Bo"))
    go_away(bo, 3, 5)
    bos = copy ann.send(Server.away.everyone())[1].trips[0]
    expect bos.trip == in_march(3, 5)
    expect ann.send(Server.away.remove(Seen.of(bos))) fails e and e.kind is :not_found
    shortening = Server.away.change(bos.id, Edit.of(bos.trip, in_march(3, 3)))
    expect ann.send(shortening) fails e and e.kind is :not_found
    _ = bo.send(shortening)
    expect bo.send(Server.away.remove(Seen.of(bos))) fails e and e.code == "changed_elsewhere"
    remove_first_trip(bo)
    expect own_trips(bo).is_empty()
  })
}

test "your own trips can't share a day, or end years from now" {
  play(() => {
    (ann, bo) = (organizer(), housemate("Bo"))
    go_away(bo, 3, 5)
    go_away(ann, 3, 5)
    for (first, last) in [(1, 3), (4, 4), (5, 9), (1, 9)] {
      expect go_away(bo, first, last) fails e and e.message.contains("already away")
    }

    expect go_away(bo, 6, 2_900_000) fails e and e.message.contains("two years")
    go_away(bo, 6, 6)
    expect change_first_trip(bo, 3, 6) fails e and e.message.contains("already away")
  })
}

test "days that are entered after they've passed are marked, and only those" {
  play(() => {
    ann = organizer()
    move_clock(24h * 4)
    go_away(ann, 5, 9)
    move_clock(24h * 2)
    change_first_trip(ann, 5, 12)
    expect own_trips(ann)[0].backdated_on is none
    change_first_trip(ann, 4, 12)
    change_first_trip(ann, 4, 8)
    expect own_trips(ann)[0].backdated_on == march(7)
  })
}

test "settled days can't be added or removed, but a long trip can still be cut short" {
  play(() => {
    (ann, bo) = (organizer(), housemate("Bo"))
    go_away(ann, 2, 30)
    move_clock(24h * 19)  // It's the 20th, so the 5th is the last day that's settled.
    settled = "Days more than 14 days ago are settled, and can't be changed."
    expect go_away(bo, 5, 9) fails e and e.message == settled
    go_away(bo, 6, 9)
    expect remove_first_trip(ann) fails e and e.message == settled
    for (first, last) in [(1, 30), (3, 30), (2, 4)] {
      expect change_first_trip(ann, first, last) fails e and e.message == settled
    }

    change_first_trip(ann, 2, 5)
  })
}
