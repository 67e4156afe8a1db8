// Ready-made cities, for a scene to start from. The steps that make them are in city.tests.
import server/scenarios { TestClient }
import ./account { joined }
import ./city { City, Lender, new_city, new_lender, pass_deadline, seat }
import ./people { invited }

// ## Lending

// Dev coordinates and speaks for the shop, which is the only lender.
pub fn city_with_dev_at_shop() -> (City, Text) {
  (town, (dev, dev_id)) = (new_city(), invited("dev", :coordinator))
  seat(town.cora, dev, town.shop.id)
  (City { ..town, shop: Lender { id: town.shop.id, person: dev } }, dev_id)
}

// ## Counting

// Everyone has counted. Eleven regular copies are missing, and two are extra in large print.
pub fn counted_city() -> City {
  town = new_city()
  town.lend_as_usual()
  town.open_count()
  town.count(town.library, 20, 3)
  town.count(town.school, 45, 7)
  town.count(town.shop, 24, 2)
  town
}

// The shop lends nothing, and the other two are 20 short.
pub fn city_where_shop_lent_none() -> City {
  town = new_city()
  town.lend(town.library, 60, 0)
  town.lend(town.school, 40, 0)
  town.open_count()
  town.count(town.library, 50, 0)
  town.count(town.school, 30, 0)
  town
}

// The deadline has passed with no count from the school. The other two lent 230, and hold 213.
pub fn overdue_city() -> City {
  town = new_city()
  town.lend(town.library, 200, 0)
  town.lend(town.school, 120, 0)
  town.lend(town.shop, 30, 0)
  town.open_count()
  town.count(town.library, 185, 0)
  town.count(town.shop, 28, 0)
  pass_deadline()
  town
}

// This is `closed_regular_city`, with its count open again and ready to be closed.
pub fn reopened_city() -> City {
  town = closed_regular_city()
  town.reopen_count()
  town
}

// ## Closed

// This is `counted_city`, with its count just closed and nothing handed over.
pub fn closed_city() -> City {
  town = counted_city()
  town.close_count()
  town
}

// The handovers in `closed_city`, by number.
pub const school_to_library = 0   // 18 regular
pub const shop_to_library = 1     // 6 regular
pub const school_to_campaign = 3  // 2 in large print

// As in `closed_city`, but with regular copies alone, and so with just the first two handovers.
pub fn closed_regular_city() -> City {
  town = new_city()
  town.close_with([(50, 20), (30, 45), (20, 24)])
  town
}

// Al speaks for the shop, beside Cy.
pub fn city_with_al() -> (City, TestClient) {
  (town, al) = (closed_regular_city(), joined("al"))
  seat(town.cora, al, town.shop.id)
  (town, al)
}

// The school is set aside. The shop has 15 regular copies to bring to the library, and 2 in large
// print for the campaign, for which the library has 1 too.
pub fn city_without_school() -> City {
  town = new_city()
  town.lend(town.library, 200, 8)
  town.lend(town.school, 120, 4)
  town.lend(town.shop, 30, 0)
  town.open_count()
  town.count(town.library, 170, 9)
  town.count(town.shop, 43, 2)
  pass_deadline()
  town.close_count()
  town
}

// Its only handover has the shop bring the campaign 5 regular copies.
pub fn city_with_five_extra() -> City {
  town = new_city()
  town.close_with([(50, 50), (30, 30), (20, 25)])
  town
}

// ## With a correction waiting

// The first round is complete, and the shop has then reported some regular copies found.
pub fn city_where_shop_found(copies: Int) -> City {
  town = closed_regular_city()
  town.confirm(town.library.person, school_to_library, 18)
  town.confirm(town.library.person, shop_to_library, 6)
  town.correct(town.shop.person, copies, 0)
  town
}

// The school has marked its 18 as sent, of which 15 are confirmed, and has reported 3 short.
pub fn city_three_short() -> City {
  town = closed_regular_city()
  town.set_sent(town.school.person, school_to_library, true)
  town.confirm(town.library.person, school_to_library, 15)
  town.confirm(town.library.person, shop_to_library, 6)
  town.correct(town.school.person, -3, 0)
  town
}

// The school's 18 never arrived, so it has reported them short.
pub fn city_eighteen_short() -> City {
  town = closed_regular_city()
  town.say_never_arrived(town.library.person, school_to_library)
  town.correct(town.school.person, -18, 0)
  town
}

// The campaign has reported 2 found in large print, and has then confirmed the school's 2.
pub fn city_with_extras_twice() -> City {
  town = closed_city()
  town.correct(town.cora, 0, 2)
  town.confirm(town.cora, school_to_campaign, 2)
  town
}

// The shop lent none. It has reported 2 short, and then had all of its 6 confirmed.
pub fn city_to_cut() -> City {
  town = new_city()
  town.close_with([(10, 4), (0, 0), (0, 6)])
  expect town.correct(town.shop.person, -7, 0) fails e and e.message.contains("less than none")
  town.correct(town.shop.person, -2, 0)
  town.confirm(town.library.person, 0, 6)
  town
}

// The first round is complete, and the school has sent its late count.
pub fn city_with_late_count() -> City {
  town = city_without_school()
  town.confirm(town.library.person, 0, 15)
  town.confirm(town.cora, 1, 2)
  town.confirm(town.cora, 2, 1)
  town.count_late(town.school, 110, 0)
  town
}

// The count was closed with no handovers, and the library has reported 1 found. A round would have
// the shop bring the school 1.
pub fn city_with_trip_to_spare() -> City {
  town = new_city()
  town.close_with([(60, 55), (60, 55), (20, 19)])
  town.correct(town.library.person, 1, 0)
  town
}

// A round would have one trip in each edition.
pub fn city_with_two_trips_to_spare() -> City {
  town = new_city()
  town.lend(town.library, 60, 6)
  town.lend(town.school, 60, 4)
  town.lend(town.shop, 20, 0)
  town.open_count()
  town.count(town.library, 55, 6)
  town.count(town.school, 55, 4)
  town.count(town.shop, 19, 0)
  town.close_count()
  town.correct(town.library.person, 1, 0)
  town.correct(town.school.person, 0, -1)
  town
}

// ## Settled again

// The cafe has reported 15 found, and that has been settled.
pub fn city_with_cafe() -> (City, Lender) {
  town = new_city()
  cafe = new_lender(town.cora, "Dock Cafe", "di")
  town.close_with([(50, 20), (30, 45), (20, 24)])
  town.correct(cafe.person, 15, 0)
  town.settle_again()
  (town, cafe)
}

// Completes that city's second round.
pub fn confirm_after_cafe(town: City) {
  town.confirm(town.cora, 0, 4)
  town.confirm(town.library.person, 1, 15)
  town.confirm(town.library.person, 2, 15)
}
