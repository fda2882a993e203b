// Why a group's books can't be consolidated.

pub type Reason =
  | duplicate  // Two things that need names of their own have the same one.
  | unknown_account
  | unknown_company
  | missing_rate
  | bad_rate
  | bad_dealing
  | bad_ownership
  | bad_sale
  | unlisted_sales    // The listed sales of goods don't account for what was booked.
  | unbalanced_books  // A company's debits and credits differ.
  | too_large         // An amount doesn't fit in 64 bits of cents.
  | bad_invoice
  | bad_item  // An item in transit makes no sense.
  | bad_rounding_unit

// The reason is for a program to act on, and the message tells a person what to correct.
pub data Refusal { reason: Reason, message: Text }

Refusal is Shown {
  fn text(self) -> Text { @message }
}

pub fn refuse(reason: Reason, take message: Text) -> never { fail Refusal { reason, message } }
