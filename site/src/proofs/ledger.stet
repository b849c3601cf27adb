part of ledger

proof fn goods_are_above(sheet: Sheet, charged: [Line]) {
  spec receipts = sheet.receipts

  require charged.size == receipts.size and every row, line in charged {
    line.id == receipts[row].id and is_source_for(line.source, receipts[row])
  }

  claim if share_no_ids(receipts) and follow_their_goods(receipts) { find_all_goods(charged) }

  if not (share_no_ids(receipts) and follow_their_goods(receipts)) { return }
  prove every row, delivery in receipts {
    every at, item in receipts {
      if delivery.has_brought(item.id) { at < row and item.kind is :purchase(_) }
    }
  }
}

proof fn has_a_line_for_each(entered: [Entry], receipts: [Receipt]) {
  require entered.size == receipts.size
  require every row, entry in entered { entry.refunds.size == receipts[row].refunds.size }
  claim entered.flat_map(entry => [entry.charge] + entry.refunds).size
    == receipts.sum(receipt => i128(1 + receipt.refunds.size))

  if entered.is_empty() { return }
  has_a_line_for_each(entered[..entered.size - 1], receipts[..receipts.size - 1])
}

proof fn no_share_is_negative(entered: [Entry], family_count: Int) {
  require every entry in entered { are_within_shares(entry.refunds, entry.charge, family_count) }
  require every entry in entered {
    not entry.charge.is_refund() and every refund in entry.refunds { refund.is_refund() }
  }

  claim every column in 0..family_count {
    share_of(entered.flat_map(entry => [entry.charge] + entry.refunds), column) >= 0
  }

  if entered.is_empty() { return }
  no_share_is_negative(entered[..entered.size - 1], family_count)
  last = entered[entered.size - 1]
  prove every column in 0..family_count {
    share_of(last.refunds, column) == -last.refunds.sum(refund => refund.share(column))
  }

  prove every column in 0..family_count { share_of([last.charge] + last.refunds, column) >= 0 }
}
