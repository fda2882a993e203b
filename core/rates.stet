// Exchange rates into the group's currency.

import ./group { ExchangeRate }
import ./money { Rate }
import ./refusal { refuse }

// The rates that apply to one company.
pub data Rates { currency: Text, is_foreign: Bool, closing: Rate, average: Rate }
  where closing > 0 and average > 0

pub fn rates_by_currency(group_currency: Str, listed: [ExchangeRate]) -> Map<Text, Rates> {
  claim if succeeds {
    every currency, found in result { found.currency == currency }
  }

  var rates = Map<Text, Rates>()
  for rate in listed {
    if rates.has(rate.currency) {
      refuse(:duplicate, "{rate.currency}'s rates are listed twice")
    }

    if rate.closing <= 0 or rate.average <= 0 {
      refuse(:bad_rate, "{rate.currency}'s rates have to be above zero")
    }

    if rate.currency == group_currency and (rate.closing != 1 or rate.average != 1) {
      refuse(:bad_rate, "{rate.currency} is the group's currency, so its rates can only be 1")
    }

    rates[rate.currency] = Rates {
      currency: rate.currency,
      is_foreign: true,
      closing: rate.closing,
      average: rate.average,
    }
  }

  rates[group_currency] = Rates {
    currency: group_currency,
    is_foreign: false,
    closing: 1,
    average: 1,
  }

  rates
}

// Returns the rate of some past day, which only the caller can know. `subject` is for a refusal.
pub fn Rates.historical(self, given: Rate?, subject: Str) -> Rate {
  claim if succeeds { result > 0 }

  if not @is_foreign {
    if given is some(rate) and rate != 1 {
      refuse(:bad_rate, "{subject} is in the group's currency, so its rate can only be 1")
    }

    return 1
  }

  rate = given else refuse(:missing_rate, "{subject} needs a historical rate")
  if rate <= 0 {
    refuse(:bad_rate, "the rate of {subject} has to be above zero")
  }

  rate
}
