// What the caller passes in.

import ./money { Money }

pub type Kind = asset | liability | equity | income | expense

// An account in the chart that all the companies report in.
pub data Account { code: Text, kind: Kind }

// A line of a trial balance. An account may have several.
pub data Balance { account: Text, amount: Money }

pub data Company {
  name: Text,
  // The whole trial balance at the end of the period, before its profit is closed to equity.
  balances: List<Balance>,
}

pub data Group { accounts: List<Account>, companies: List<Company> }
