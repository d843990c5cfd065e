// The mail's part in the ledger.
part of mail

// Whether each reference is in the mailbox of its owner, or among the pins for it.
pub spec fn Mail.is_sorted(self, stripes: Stripes) -> Bool {
  is_mail_sorted(@boxes, stripes) and ledger.are_sorted(@pins, stripes)
}

spec fn is_mail_sorted(mailboxes: [List<Batch>], stripes: Stripes) -> Bool {
  every owner, mailbox in mailboxes {
    every batch in mailbox { ledger.are_for(owner, batch, stripes) }
  }
}

pub spec fn Mail.copies_of(self, target: Reference) -> Int {
  in_mail(target, @boxes) + in_batches(target, @pins)
}

spec fn in_mail(target: Reference, mailboxes: [List<Batch>]) -> Int {
  mailboxes.sum(mailbox => in_batches(target, mailbox))
}

// Whether `after` holds just what `before` and these batches do between them.
pub spec fn has_gained(batches: [Batch], before: Mail, after: Mail) -> Bool {
  (every stripes: Stripes {
    after.is_sorted(stripes) == (before.is_sorted(stripes) and ledger.are_sorted(batches, stripes))
  })
    and every target: Reference {
      after.copies_of(target) == before.copies_of(target) + in_batches(target, batches)
    }
}

proof fn posts_each_once(batches: [Batch], before: [List<Batch>], after: [List<Batch>]) {
  require is_posted(batches, before, after)
  claim every stripes: Stripes {
    is_mail_sorted(after, stripes)
      == (is_mail_sorted(before, stripes) and ledger.are_sorted(batches, stripes))
  }

  claim every target: Reference {
    in_mail(target, after) == in_mail(target, before) + in_batches(target, batches)
  }
}
