// Getting from one crow to another. Her number is in the address, so that she can be shared.
import locale
import router
import ./progress
import ./rules/crows { Crow, CrowNumber, number_of_the_day, residents }

// Wild crows are drawn from numbers that are short enough to read out to a friend.
const first_wild_number = 100
const wild_numbers = 99_900

// None of them is a resident, and crows.tests pins them all.
expect first_wild_number > residents.size and first_wild_number + wild_numbers <= 100_000

live number_in_address: CrowNumber? = parse_number(router.query("crow") else "")
pub live crow: Crow = Crow.numbered(@number_in_address else resident_after(0)?.number else 1)

// Without a number in the address, a win would whisk the fox off to the next crow.
task fill_in_address {
  run while @number_in_address is none

  router.replace("?crow={@crow.number}")
}

fn parse_number(text: Str) -> CrowNumber? { CrowNumber.of(try text.to_int()) }

// The next resident who still has her cheese, going round to the first if need be.
pub fn resident_after(number: Int) -> Crow? {
  waiting = residents.filter(it => progress.win_over(it) is none)
  waiting.first_where(it => it.number > number) else waiting.first()
}

pub fn todays_number() -> CrowNumber? { number_of_the_day(try locale.local_date(Clock.now())) }

pub fn seek_wild_crow() {
  router.push("?crow={first_wild_number + Random.below(wild_numbers)}")
}
