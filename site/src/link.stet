// A link such as /?caravan=23 deals anyone that caravan's bundles.
import router
import ./caravan { CaravanNumber }

pub fn linked_caravan() -> CaravanNumber? {
  CaravanNumber.of(try (try router.query("caravan")).to_int())
}

// Takes the link out of the address, or a reload would come back to it from a later caravan.
pub fn use_up() { router.replace("/") }
