// Words the ledger's refusals of counts, recalls, declines and credits, each as a 409.
import error
import ./ledger { Refusal }

pub fn to_error(refusal: Refusal) -> error.Error {
  match refusal {
    :count_closed =>
      error.conflict("Only the office can count that delivery now.", code: "count_closed")
    :more_than_sent => error.conflict("That's more cups than were sent.", code: "more_than_sent")
    :more_than_billed =>
      error.conflict("That's more sound cups than were billed.", code: "more_than_billed")
    :already_counted => error.conflict("A delivery has been counted.", code: "already_counted")
    :already_credited => error.conflict("Those cups have been credited.", code: "already_credited")
    :already_made_up =>
      error.conflict("A round has already made up those cups.", code: "already_made_up")
    :more_than_owed => error.conflict("That's more cups than are owed.", code: "more_than_owed")
  }
}
