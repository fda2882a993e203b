// The lemmas behind dealings.stet's claims.

part of dealings

pub proof fn deals_add_up(records: [Record], by_deal: Map<Deal, List<Record>>) {
  require every record in records { by_deal.has(record.deal) }
  require every deal, of_deal in by_deal {
    identical(of_deal, records.filter(record => record.deal == deal))
  }

  claim every heading: Heading {
    by_deal.entry_list().sum(each => canceled_to(heading, each.value))
      == canceled_to(heading, records)
  } by {
    sum_by_groups(records, record => record.deal, by_deal, record => record.moved_to(heading).units)
  }
}

pub proof fn one_deal_moves_together(deal: Deal, records: [Record]) {
  require records.all(record => record.deal == deal)

  claim every heading: Heading {
    canceled_to(heading, records) + booked_to(heading, records.map(record => record.balance))
      == if heading == :group(deal.kind.unmatched) {
        records.sum(record => record.balance.amount)
      } else {
        0
      }
  }

  spec sides = sides_in(deal, records)
  claim every account: GroupAccount {
    canceled_to(:group(account), records)
      == if account == deal.kind.unmatched {
        sides.payee.translated + sides.payer.translated
      } else {
        0
      }
  }

  if not records.is_empty() { one_deal_moves_together(deal, records[..records.size - 1]) }
}

pub proof fn only_its_records_count(records: [Record], of_deal: [Record], deal: Deal) {
  require identical(of_deal, records.filter(record => record.deal == deal))

  claim sides_in(deal, of_deal) == sides_in(deal, records)
}
