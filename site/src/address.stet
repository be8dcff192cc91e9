// The page's address names the course, so a link gives a friend the same six holes.
import browser
import locale
import router
import ./rules/course { Seed }

// With no course in the address, the page has that of the day on which it was opened.
var first_day = seed_for_today()

pub live seed = named_seed() else @first_day

fn named_seed() -> Seed? { Seed.of(try router.query("course")?.to_int()) }

// A day's course has its date as its number.
pub fn seed_for_today() -> Seed {
  date = locale.local_date(Clock.now()) else return 1
  Seed.of(Int(date.year) * 10_000 + Int(date.month) * 100 + Int(date.day)) else 1
}

pub fn go_to(seed: Seed) { router.push("?course={seed}") }

// It always names the course, since the friend may open it on another day.
pub fn link() -> Text {
  "{window.location.origin}{window.location.pathname}?course={@seed}"
}
