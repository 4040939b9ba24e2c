// Which cup is open. The address names it, and a link that names none gets a notice.
import router
import ./rules/cup_id { CupId }
import ./rules/maker { Grade }
import ./saved

live code = router.query("cup") else ""
live addressed = CupId.parse(@code)
pub live id = @addressed else saved.last_played() else CupId.shelved(1)

// The cup that a broken link opened, for as long as the notice is up.
var notice_about: CupId? = none
pub live shows_notice = @notice_about is not none

// Once the address names the cup, it can be shared, and play in another tab can't swap it.
task complete_address {
  run while @addressed is none

  if @code != "" { @notice_about = @id }
  router.replace(address_of(@id))
}

task drop_notice_for_another_cup {
  run while @notice_about is some(cup) and cup != @id

  @notice_about = none
}

pub fn dismiss_notice() {
  @notice_about = none
  Window.focus("cup-title")
}

fn address_of(cup: CupId) -> Href { "?cup={cup.code()}" }

pub fn fresh_cup(grade: Grade) -> CupId { :fresh(grade, Random.below(1_000_000)) }

pub fn open(cup: CupId) {
  router.push(address_of(cup))
  Window.focus("cup-title")
}

pub fn open_next() {
  open(match @id {
    :shelved(_) => @id.next_on_shelf() else fresh_cup(:master)
    :daily(_) => fresh_cup(:journeyman)
    :fresh(grade, _) => fresh_cup(grade)
  })
}
