// Exchange rates into the group's currency.

import ./group { ExchangeRate, listed_for }
import ./money { Rate }
import ./refusal { refuse }

// One currency's rates. A company has those of the currency that it keeps its books in.
pub data Rates { currency: Text, is_foreign: Bool, closing: Rate, average: Rate }
  where closing > 0 and average > 0

spec fn are_as_listed(rates: Rates, listed: [ExchangeRate]) -> Bool {
  listed_for(rates.currency, listed) is some(given)
    and rates.closing == given.closing
    and rates.average == given.average
}

pub fn rates_by_currency(group_currency: Str, listed: [ExchangeRate]) -> Map<Text, Rates> {
  claim if succeeds {
    every currency, found in result {
      found.currency == currency
        and found.is_foreign == (currency != group_currency)
        and if found.is_foreign {
          are_as_listed(found, listed)
        } else {
          found.closing == 1 and found.average == 1
        }
    }
  }

  var rates = Map<Text, Rates>()
  for at, rate in listed {
    invariant every done in listed[..at] { rates.has(done.currency) }
    invariant every currency, found in rates {
      found.currency == currency and found.is_foreign and are_as_listed(found, listed)
    }

    if rates.has(rate.currency) {
      refuse(:duplicate, "{rate.currency}'s rates are listed twice")
    }

    if rate.closing <= 0 or rate.average <= 0 {
      refuse(:bad_rate, "{rate.currency}'s rates have to be above zero")
    }

    if rate.currency == group_currency and (rate.closing != 1 or rate.average != 1) {
      refuse(:bad_rate, "{rate.currency} is the group's currency, so its rates can only be 1")
    }

    rates[rate.currency] = Rates {
      currency: rate.currency,
      is_foreign: true,
      closing: rate.closing,
      average: rate.average,
    }
  }

  rates[group_currency] = Rates {
    currency: group_currency,
    is_foreign: false,
    closing: 1,
    average: 1,
  }

  rates
}

// Returns the rate of some past day, which only the caller can know. `subject` is for a refusal.
pub fn Rates.historical(self, given: Rate?, subject: Str) -> Rate {
  claim if succeeds { result > 0 and result == (given else 1) }
  claim if @is_foreign and given is none { fails }

  if not @is_foreign {
    if given is some(rate) and rate != 1 {
      refuse(:bad_rate, "{subject} is in the group's currency, so its rate can only be 1")
    }

    return 1
  }

  rate = given else refuse(:missing_rate, "{subject} needs a historical rate")
  if rate <= 0 {
    refuse(:bad_rate, "the rate of {subject} has to be above zero")
  }

  rate
}
